import ../players { Player }
import ../wording { entry_text }
import ../testing/fixtures { at, names, small_day }
import ../testing/ranges { Few }
import ./hours { hours_between }

fn read(line: Str, now: Int = 0) -> Text {
  var day = small_day()
  day.players += ["Ana Ruiz", "Eva Ruiz", "Zoë van Daël"].map(name => Player { name })
  day.schedule.advance(now)
  entry_text(read_entry(day, line)) catch problem { problem.why }
}

test "a match is read with any punctuation" {
  line = each(
    "11:00 Center: Ada v Bea",
    "11am center ada vs bea",
    "11.00\tCenter\tAda\tv\tBea",
    "11 – Center – Ada v Bea",
  )
  expect read(line) == "11:00 Center: Ada v Bea"
}

test "a wish is read in any order, and a name without its accents" {
  expect read("van dael: Lefty; with ADA, 11 to 1")
    == "Zoë van Daël: 11:00–13:00, with Ada, left-hander"
  expect read("Ada\t9:30\tmatch court") == "Ada: 09:30–10:30, match court"
  expect read("Ada: morning") == "Ada: before 12:00"
  expect read("Eva Ruiz") == "Eva Ruiz: any time"
}

test "a line that can't be used says why" {
  expect read("Ruiz: 9-11") == "That could be Ana Ruiz or Eva Ruiz."
  expect read("Zed: 9-11") == "No player is called “Zed”."
  expect read("Ada: 11-9") == "“11-9” isn't a wish that the desk knows."
  expect read("Ada: 2-2:15") == "“2-2:15” isn't a wish that the desk knows."
  expect read("Ada: 5pm-7") == "“5pm-7” could be morning or evening. Add am or pm."
  expect read("Ada: with Ada") == "Ada can't be their own partner."
  expect read("Ada v Bea") == "Begin a match with its time, such as 11:00."
  expect read("11 Ada v Bea") == "Name one of the courts after the time."
  expect read("11 Center Ada v Cat") == "The draw doesn't have Ada playing Cat next."
  expect read("11 Center Ada v Bea", now: at("12")) == "It's already 12:00."
}

test "a wish reads back as it's shown" (from: u8, until: u8, flags: [Bool; 4]) {
  wish = Wish {
    hours: hours_between(Int(from) % 49 * 30, Int(until) % 49 * 30),
    partner: if flags[0] { "Ana Ruiz" } else { none },
    wants_match_court: flags[1],
    wants_left_hander: flags[2],
    is_resting: flags[3],
  }

  shown = entry_text(:wish("Ada", wish))
  expect read(shown) == shown
}

test "every line gets an answer" (text: Text) {
  expect read_lines(small_day(), text).size == text.lines().count(line => not line.is_blank())
}

test "the end of a range settles which half of the day it starts in" {
  expect read("Ada: 7-9pm") == "Ada: 19:00–21:00"
  expect read("Ada: 11-1pm") == "Ada: 11:00–13:00"
  expect read("Ada: 6:30-19:00") == "Ada: 06:30–19:00"
  expect read("Ada: 07:00-9pm") == "Ada: 07:00–21:00"
  expect read("Ada: 2-16") == "Ada: 14:00–16:00"
}

test "a range within one half of the day is read, or else it asks for am or pm, which mends it" {
  (minutes, dash) = (each("", ":30"), each("-", " – ", " to "))
  for from in 1..11 {
    for until in from + 1..12 {
      range = "{from}{minutes}{dash}{until}"
      is_read = read("Ada: {range}").starts_with("Ada: ")
      expect is_read == (from >= 7 or until < 7)
      expect is_read or read("Ada: {range}").ends_with("Add am or pm.")
      expect read("Ada: {range}am").ends_with("{until.zero_pad(2)}:00")
      expect read("Ada: {range}pm").ends_with("{until + 12}:00")
    }
  }
}

test "a second range of hours doesn't quietly replace the first" {
  expect read("Ada: 9-10, 2-3") == "A wish can have only one range of hours."
}

test "a wish that's accepted keeps each of its parts" {
  parts = ["9-10", "after 2", "morning", "with Cat", "with Eve", "match court", "lefty", "rest"]
  (first, second) = (each(parts), each(parts))
  whole = read("Ada: {first}, {second}").strip_prefix("Ada: ") else return
  for part in [first, second] {
    expect whole.contains(read("Ada: {part}").replace("Ada: ", ""))
  }
}

fn read_all(lines: [Text]) -> List<Text> {
  read_lines(small_day(), lines.join("\n")).map(line => match line.reading {
    :understood(entry) => entry_text(entry)
    :refused(why) => why
  })
}

test "a follower is read with any punctuation, past the wishes between" {
  line = each(
    "not before 15:00: Eve v Fay",
    "Not before 3pm Eve vs Fay",
    "Followed by, not before 3 – Eve v Fay",
    "not before\t15.00\tEve\tv\tFay",
  )
  expect read_all(["11 Far Cat v Dee", "Joy: 9-10", "Zed: 9-10", line])[3]
    == "15:00 Far: Eve v Fay, after Cat v Dee"
}

test "a follower doesn't skip a refused match for one further up" {
  refused =
    each("13 Near Gil v Ada", "13:00 Near: Gil - Hal", "followed by Gil", "not before Gil v Hal")
  expect read_all([
    "11 Far Cat v Dee",
    refused,
    "followed by Eve v Fay",
    "followed by Ada v Bea",
  ])[2..]
    == ["The match that this follows was refused.", "The match that this follows was refused."]
}

test "a match can't follow itself" {
  expect read_all(["11 Far Cat v Dee", "followed by Eve v Fay", "followed by Dee v Cat"])[2]
    == "A match can't follow itself, or one that comes after it."
}

test "a follower is read back at the time that a correction further down gives it" {
  expect read_all(["11 Far Cat v Dee", "followed by Eve v Fay", "13 Far Cat v Dee"])
    == ["11:00 Far: Cat v Dee", "14:30 Far: Eve v Fay, after Cat v Dee", "13:00 Far: Cat v Dee"]
}

fn enter_good_lines(edit day: Day, text: Str) -> Text {
  lines = read_lines(day, text)
  day.enter(lines.filter_map(line => line.entry()))
  left_in_box(lines)
}

// A typo is the mark "#1", "#2" or "#3", which is corrected in that round.
data Jotting { kind: Few, typo: Few, is_in_first_word: Bool, has_wish_above: Bool }

test "however its typos are corrected, a paste ends as the one that was meant" (
  jottings: [Jotting; 4],
) {
  var written = List<Text>()
  for i, jotting in jottings {
    typo = if jotting.typo == 0 { "" } else { "#{jotting.typo}" }
    (early, late) = if jotting.is_in_first_word { (typo, "") } else { ("", typo) }
    opening = [
      "{9 + i}:00{early} Center:",
      "{9 + i}:30{early} Near",
      "followed{early} by",
      "Not{early} before 15:00\t",
    ][if i == 0 { jotting.kind % 2 } else { jotting.kind }]

    if jotting.has_wish_above { written.push("Joy{typo}: after 2") }
    written.push("{opening} {names[2 * i]} v {names[2 * i + 1]}{late}")
  }

  var text = written.join("\n"), corrected = small_day(), meant = small_day()
  expect enter_good_lines(edit meant, text.replace("#1", "").replace("#2", "").replace("#3", ""))
    == ""
  for round in 0..4 {
    text = enter_good_lines(edit corrected, text.replace("#{round}", ""))
  }

  expect text == "" and corrected.wishes == meant.wishes
  expect Set.of(corrected.schedule.conditions.matches) == Set.of(meant.schedule.conditions.matches)
}

test "a line in the box names the match above only if it could be a follower, and only once" {
  var day = small_day()
  pasted =
    "11 Far Cat v Dee\nZed: 9-10\nf0llowed by Eve v Fay\n12 Near Ada v Bea\n13 Near Gil v Hall"
  for text in [pasted, pasted.replace("Fay", "Fay (after Cat v Dee)")] {
    expect enter_good_lines(edit day, text)
      == "Zed: 9-10\nf0llowed by Eve v Fay (after Cat v Dee)\n13 Near Gil v Hall"
  }
}

test "a match may push its follower too far, if a later line moves that follower" {
  var day = small_day()
  expect enter_good_lines(edit day, "11 Far Cat v Dee\nfollowed by Eve v Fay") == ""
  expect enter_good_lines(edit day, "22:30 Far Cat v Dee\nfollowed by Gil v Hal\nJoy")
    == "22:30 Far Cat v Dee\nfollowed by Gil v Hal"
  expect enter_good_lines(edit day, "22:30 Far Cat v Dee\n13 Near Eve v Fay") == ""
}
