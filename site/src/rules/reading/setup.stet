// Reads a tournament's players and courts.
import text_search { fold }
import ../day { Day }
import ../players { Name, Player }
import ../sessions { Court, CourtKind }
import ../week { Week }
import ../draw/draw { Draw }
import ./hours { ask_for_am_or_pm, read_hours }
import ./typed { Unreadable, tidied }

pub data Setup { title: Text = "", draw: Text = "", others: Text = "", courts: Text = "" }

pub fn read_week(setup: Setup) -> Week {
  // Everyone in the draw is a player, and so can be in the queue.
  claim if succeeds {
    every entrant in result.today.schedule.conditions.draw.entrants {
      result.today.players.any(player => player.name == entrant.name)
    }
  }

  if setup.title.is_blank() { fail Unreadable { why: "Give the tournament a name." } }
  var players = List<Player>()
  draw = read_draw(setup.draw, edit players)
  for line in lines_of(setup.others) { _ = add_player(edit players, line) }
  Week { title: setup.title.trim(), today: Day.first(players, read_courts(setup.courts), draw) }
}

fn lines_of(text: Str) -> List<Text> {
  text.lines().filter(line => not line.is_blank()).map(line => tidied(line))
}

fn read_draw(text: Str, edit players: List<Player>) -> Draw {
  var lines = List<Name?>()
  for line in lines_of(text) {
    is_bye = fold(line.cut(',').0.trim()) == "bye"
    lines.push(if is_bye { none } else { add_player(edit players, line) })
  }

  if lines.size is not (2 | 4 | 8 | 16 | 32 | 64 | 128) {
    fail Unreadable {
      why: "The draw has {lines.size.with_noun("line", "lines")}. Fill it with byes to 2, 4, 8, 16, 32, 64 or 128.",
    }
  }

  Draw.of(lines)
}

// Reads a line such as "Ines Okafor, L, 3", which is a left-hander who is seeded third.
pub fn add_player(edit players: List<Player>, line: Str) -> Name {
  claim every player in old players { players.has(player) }
  claim if succeeds { players.any(player => player.name == result) }

  (written, details) = line.cut(',')
  var player = Player { name: written.words().list().join(" ") }
  if player.name.is_empty() or player.name.has(':') {
    fail Unreadable { why: "“{line}” doesn't begin with a name." }
  }

  for detail in (details else "").split(',') {
    match fold(detail.trim())[..] {
      "l" | "left" => player.is_left_handed = true
      "" | "r" | "right" => {}
      else => player.seed = detail.trim().parse_digits(10)
        else fail Unreadable { why: "In “{line}”, only an L or a seed can follow the comma." }
    }
  }

  if players.any(other => fold(other.name) == fold(player.name)) {
    fail Unreadable { why: "{player.name} is listed twice." }
  }

  players.push(player)
  player.name
}

fn read_courts(text: Str) -> List<Court> {
  var courts = List<Court>()
  for line in lines_of(text) {
    court = read_court(line) else fail Unreadable {
      why: ask_for_am_or_pm(line.cut_last(',').1 else "")
        else "Write “{line}” like “Court 3, practice, 7:00-16:00”.",
    }

    if courts.any(other => fold(other.name) == fold(court.name)) {
      fail Unreadable { why: "{court.name} is listed twice." }
    }

    courts.push(court)
  }

  if courts.is_empty() { fail Unreadable { why: "List at least one court." } }
  courts
}

fn read_court(line: Str) -> Court? {
  [name, kind, hours] = line.split(',').list() else return none
  if name.is_blank() or not hours.has('-') { return none }
  Court {
    name: name.trim(),
    kind: try CourtKind.all.first_where(it => it.word == fold(kind.trim())),
    hours: try read_hours(hours.trim()),
  }
}

pub fn courts_text(courts: [Court]) -> Text {
  courts.map(court => "{court.name}, {court.kind.word}, {court.hours.text()}").join("\n")
}

pub fn change_courts(edit day: Day, text: Str) {
  // No match is left without its court, and no wet court escapes its closure.
  spec was = old day.schedule.conditions
  claim every game in was.matches {
    if has_court(was.courts, game.court) { has_court(day.schedule.conditions.courts, game.court) }
  }

  claim every closure in was.closures {
    if has_court(was.courts, closure.court) and closure.span.until > old day.schedule.now {
      has_court(day.schedule.conditions.courts, closure.court)
    }
  }

  courts = read_courts(text)
  for session in day.schedule.sessions.filter(it => day.schedule.has_begun(it)) {
    (slot, kind) = (session.slot, day.schedule.conditions.kind_of(session.slot.court))
    if not courts.any(
      it => it.name == slot.court and it.kind == kind and it.hours.covers(slot.span)
    ) {
      fail Unreadable { why: "That would change a session that has begun: {slot.text()}." }
    }
  }

  for court in day.schedule.conditions.courts {
    if not has_court(courts, court.name) { check_can_go(day, court.name) }
  }

  day.set_courts(courts)
}

// Matches and closures know a court by its name, so a new name would leave them behind.
fn check_can_go(day: Day, court: Str) {
  conditions = day.schedule.conditions
  if conditions.matches.any(game => game.court == court) {
    fail Unreadable { why: "{court} has a match today, so it has to stay in the list." }
  }

  if conditions.closures.any(it => it.court == court and it.span.until > day.schedule.now) {
    fail Unreadable {
      why: "{court} is closed for rain, so it has to stay in the list until it reopens.",
    }
  }
}

fn has_court(courts: [Court], name: Str) -> Bool { courts.any(court => court.name == name) }
