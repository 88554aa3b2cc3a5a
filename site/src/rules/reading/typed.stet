// What every form shares in reading what the desk has typed: its punctuation, and players' names.
import text_search { fold }
import unicode
import ../day { Day }
import ../players { Name }

// Text that can't be used, with a sentence that says why.
pub data Unreadable { why: Text }

// Cells from a spreadsheet come with tabs between them, and an email may have any kind of dash.
pub fn tidied(line: Str) -> Text {
  unicode.trim(
    line
      .replace("\t", ", ")
      .replace(";", ",")
      .replace("–", "-")
      .replace("—", "-")
      .replace("\u{a0}", " ")
  )
}

// Strips the punctuation that may stand between a line's parts.
pub fn bare(text: Str) -> Text {
  var rest = text.trim()
  for mark in [",", ":", "-"] {
    rest = (rest.strip_prefix(mark) else rest).trim()
    rest = (rest.strip_suffix(mark) else rest).trim()
  }

  rest
}

// Takes a full name or the end of one, with or without its accents. It never guesses between two.
pub fn find_player(day: Day, written: Str) -> Name {
  claim if succeeds { day.players.any(player => player.name == result) }

  wanted = fold(bare(written))
  if day.names().first_where(name => fold(name) == wanted) is some(name) { return name }
  found = day.names().filter(name => fold(name).ends_with(" {wanted}"))
  if found.size > 1 {
    fail Unreadable { why: "That could be {found.join(" or ")}." }
  }

  found.first() else fail Unreadable { why: "No player is called “{bare(written)}”." }
}
