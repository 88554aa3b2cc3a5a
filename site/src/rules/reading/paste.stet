// Reads matches and wishes as the desk would jot them down, one to a line.
//
//     11:00 Center Court: Okafor v Lindqvist
//     followed by Haddad v Calloway
//     not before 15:00: Sato v Ferreira
//     followed by Novotna v Teixeira (after Garnier v Zelenko)
//     Brandt: 9-11, match court, with Sato
import text_search { fold }
import ../clock { read_time }
import ../day { Day, Entry, listings_in }
import ../sessions { Match }
import ../wording { listing_objection_text, objection_text }
import ../matches/order_of_play { lists, order_with }
import ../requests/requests { Wish }
import ./hours { ask_for_am_or_pm, read_hours }
import ./typed { Unreadable, bare, find_player, tidied }

pub type Reading = understood(Entry) | refused(Text)

// `above` is what the nearest match line above was read as, unless that was refused.
pub data Line { key number: Int, text: Text, reading: Reading, above: Match? }

pub fn Line.entry(self) -> Entry? {
  if @reading is :understood(entry) { entry } else { none }
}

// The matches that a follower would come after, or none if the nearest match line was refused.
type Run = List<Match>?

// The good lines can be entered together. One match can move others, and a later line may set that
// right, so each is held to the order of play so far only if the paste as a whole would be refused.
pub fn read_lines(day: Day, text: Str) -> List<Line> {
  lines = read_each(day, text, checks_order: false)
  check_order(day, listings_in(lines.filter_map(line => line.entry()))) catch _ {
    return read_each(day, text, checks_order: true)
  }

  lines
}

// The schedule itself is asked, so that nothing it would refuse is left out.
fn check_order(day: Day, listings: [Match]) {
  if listings.is_empty() { return }
  day.schedule.check_listings(listings) catch objection {
    fail Unreadable { why: objection_text(objection) }
  }
}

fn read_each(day: Day, text: Str, checks_order: Bool) -> List<Line> {
  var lines = List<Line>(), listings = List<Match>(), run: Run = List<Match>()
  for index, line in text.lines() {
    if line.is_blank() { continue }
    reading = {
      entry = read_entry(day, line, run, listings)
      if checks_order and entry is :listing(game) { check_order(day, copy listings + [game]) }
      Reading.understood(entry)
    } catch problem {
      Reading.refused(problem.why)
    }

    above = copy run?.last()
    if reading is :understood(:listing(game)) {
      run = if above is some(it) and game.is_behind(it) { (run else []) + [game] } else { [game] }
      listings.push(game)
    } else if reading is :refused(_) and is_meant_as_match(tidied(line)) {
      run = none
    }

    lines.push(Line { number: index + 1, text: line, reading, above })
  }

  with_final_times(day, lines)
}

// A follower moves if the match ahead is corrected further down.
fn with_final_times(day: Day, take lines: List<Line>) -> List<Line> {
  order = order_with(day.schedule.conditions, listings_in(lines.filter_map(line => line.entry())))
  var later = List<Match>()
  for index in reverse 0..lines.size {
    :understood(:listing(game)) = copy lines[index].reading else continue
    if lists(later, game) { continue }
    timed = order.first_where(it => it.is_between(game.first, game.second))
      else panic("each match that's entered is listed")
    lines[index].reading = :understood(:listing(timed))
    later.push(game)
  }

  lines
}

// What's left to correct once the good lines are entered.
pub fn left_in_box(lines: [Line]) -> Text {
  lines.filter(line => line.entry() is none).map(line => with_match_above(line)).join("\n")
}

// The good line above is about to leave the box, so one that may be meant to follow it names it.
// That's any match that doesn't begin with a digit, since "followed by" can be mistyped too.
fn with_match_above(line: Line) -> Text {
  above = line.above else return line.text
  (words, named) = cut_match_ahead(tidied(line.text))
  is_timed = words.get(0)?.is_digit() == true
  if is_timed or named is not none or not is_meant_as_match(words) { return line.text }
  "{line.text} (after {above.first} v {above.second})"
}

// Takes "(after Garnier v Zelenko)" off the end of a line.
fn cut_match_ahead(line: Str) -> (Text, (Text, Text)?) {
  if line.cut_last_text("(after ") is (words, some(rest))
      and rest.strip_suffix(")") is some(title)
      and cut_at_versus(title) is some(players) {
    return (words.trim(), players)
  }

  (line, none)
}

fn cut_at_versus(line: Str) -> (Text, Text)? {
  for versus in [" v ", " vs ", " vs. ", " v. ", " V ", " VS ", " v, "] {
    if line.cut_text(versus) is (before, some(after)) { return (before, after) }
  }

  none
}

fn is_follower(line: Str) -> Bool {
  ["followed by", "not before"].any(words => line.lower_ascii().starts_with(words))
}

// A match whose "v" was mistyped still isn't skipped by the line that follows it.
fn is_meant_as_match(line: Str) -> Bool {
  cut_at_versus(line) is not none
    or is_follower(line)
    or read_time(bare(line.cut(' ').0)) is not none
}

// `listings` has the matches on the good lines above.
fn read_entry(day: Day, written: Str, run: Run = none, listings: [Match] = []) -> Entry {
  (line, named) = cut_match_ahead(tidied(written))
  if cut_at_versus(line) is some((before, after)) {
    game = if not is_follower(line) {
      read_match(day, before, after)
    } else if named is some((first, second)) {
      read_follower(day, before, after, [find_match_ahead(day, listings, first, second)])
    } else {
      read_follower(day, before, after, run)
    }

    day.schedule.check_listing(game) catch objection {
      fail Unreadable { why: listing_objection_text(objection, day) }
    }

    return :listing(game)
  }

  is_colon_first = line.cut(',').0.has(':')
  (who, details) = if is_colon_first { line.cut(':') } else { line.cut(',') }
  name = find_player(day, who)
  wish = read_wish(day, name, details else "")
  if day.has_hit(name) and day.wishes.get(name) != wish {
    fail Unreadable { why: "{name} has already been on court." }
  }

  :wish(name, wish)
}

fn read_match(day: Day, before: Str, after: Str) -> Match {
  (time, rest) = before.cut(' ')
  start = read_time(bare(time))
    else fail Unreadable { why: "Begin a match with its time, such as 11:00." }
  place_and_name = fold(bare(rest else ""))
  named =
    day.schedule.conditions.courts.filter(court => place_and_name.starts_with(fold(court.name)))
  court = named.max_by(it => it.name.size)
    else fail Unreadable { why: "Name one of the courts after the time." }
  first = find_player(day, place_and_name[fold(court.name).size..])
  second = find_player(day, after)
  Match { first, second, court: court.name, start }
}

fn read_follower(day: Day, before: Str, after: Str, run: Run) -> Match {
  earlier = run else fail Unreadable { why: "The match that this follows was refused." }
  ahead = earlier.last() else fail Unreadable { why: "There's no match above for this to follow." }
  words = fold(before)
  var rest = bare(words.strip_prefix("followed by") else words), not_before: Int? = none
  if copy rest.strip_prefix("not before") is some(time_and_name) {
    trimmed = bare(time_and_name)
    (time, name) = trimmed.cut(' ')
    not_before = read_time(bare(time))
      else fail Unreadable { why: "Give a time after “not before”, such as 15:00." }
    rest = name else ""
  }

  game = Match.after(ahead, find_player(day, rest), find_player(day, after), not_before)
  if lists(earlier, game) { fail Unreadable { why: objection_text(:out_of_order) } }
  game
}

fn find_match_ahead(day: Day, listings: [Match], first: Str, second: Str) -> Match {
  (a, b) = (find_player(day, first), find_player(day, second))
  order_with(day.schedule.conditions, listings).first_where(it => it.is_between(a, b))
    else fail Unreadable { why: "This follows {a} v {b}, which is no longer listed." }
}

fn read_wish(day: Day, name: Str, details: Str) -> Wish {
  var wish = Wish {}
  for detail in details.split(',') {
    words = fold(detail.trim())
    match words[..] {
      "" | "any time" | "anytime" | "practice" | "warm-up" => {}
      "match court" | "show court" => wish.wants_match_court = true
      "left-hander" | "left hander" | "lefty" => wish.wants_left_hander = true
      "rest" | "resting" | "no warm-up" => wish.is_resting = true
      else => if words.strip_prefix("with ") is some(partner) {
        if wish.partner is not none { fail Unreadable { why: "A wish can name only one partner." } }
        wish.partner = find_player(day, partner)
      } else {
        hours = read_hours(words) else fail Unreadable {
          why: ask_for_am_or_pm(words) else "“{detail.trim()}” isn't a wish that the desk knows.",
        }

        if wish.hours is not none {
          fail Unreadable { why: "A wish can have only one range of hours." }
        }

        wish.hours = hours
      }
    }
  }

  if wish.partner == name {
    fail Unreadable { why: "{name} can't be their own partner." }
  }

  wish
}
