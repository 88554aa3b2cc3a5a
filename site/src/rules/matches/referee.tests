// Keeps the order of play on paper through generated days, as the referee would. Each match has the
// quarter hours in which it's played, and nothing here calls order_of_play.stet.
import ../day { Day }
import ../sessions { Match }
import ../testing/fixtures { day_on, names }
import ../testing/ranges { Which }

type Quarters = Int where 0 <= it < 24

type Step =
  | list(Which, is_on_near: Bool, from_now: Quarters)
  | follow(Which, ahead: Which, not_before: Quarters?)
  | unlist(Which)
  | decide(Which)
  | rain(is_on_near: Bool, length: Quarters)
  | reopen(is_on_near: Bool)
  | wait(Which)

data Line { which: Int, court: Text, plays: List<Int>, ahead: Int? = none, not_before: Int = 0 }

// The lines are in the order that they were entered.
type Paper {
  now: Int,
  lines: List<Line> = [],
  decided: List<Int> = [],
  reopens: Map<Text, Int> = Map(),
}

fn quarters(from: Int, count: Int = 6) -> List<Int> { List.filled_by(count, i => from + 15 * i) }

fn Line.end(self) -> Int { @plays[5] + 15 }

fn court_named(is_near: Bool) -> Text {
  if is_near { "Near" } else { "Center" }
}

fn Paper.line(self, which: Int) -> Line? { @lines.first_where(it => it.which == which) }

// Returns false if the change has to be refused.
fn Paper.enter(edit self, line: Line) -> Bool {
  // A match that has a result never moves, so it can't be part of a ring.
  var ahead = line.ahead
  while copy ahead is some(which) and not @decided.has(which) {
    if which == line.which { return false }
    ahead = @line(which)?.ahead
  }

  if line.plays[0] < max(@now, @reopens.get(line.court) else 0) { return false }
  was = copy @line(line.which)
  @lines.retain(it => it.which != line.which)
  @lines.push(line)
  if was?.plays != line.plays or was?.court != line.court { @move_followers(line) }
  @lines.all(it => it.plays[0] < 24 * 60)
}

fn Paper.move_followers(edit self, ahead: Line) {
  for i in 0..@lines.size {
    line = copy @lines[i]
    if line.ahead != ahead.which { continue }
    plays = quarters(max(ahead.end(), line.not_before))
    if line.court != ahead.court or @decided.has(line.which) {
      @lines[i].ahead = none
    } else if plays != line.plays {
      @lines[i].plays = plays
      @move_followers(Line { ..line, plays })
    }
  }
}

fn Paper.rain(edit self, court: Str, until: Int) {
  reopens = max(until, @reopens.get(court) else 0)
  @reopens[court] = reopens
  var delayed = List<Line>()
  for was in @lines.sorted_by(it => it.plays[0]) {
    if was.court != court or @decided.has(was.which) { continue }
    played = was.plays.filter(it => it < @now)
    var next = was.plays.get(played.size) else continue
    while next < reopens or (played.is_empty() and delayed.any(it => next < it.end())) {
      next += 15
    }

    line = Line { ..was, plays: played + quarters(next, count: 6 - played.size) }
    if line != was { delayed.push(line) }
  }

  @lines = @lines
    .map(line => delayed.first_where(it => it.which == line.which) else line)
    .filter(line => line.plays[0] < 24 * 60)
}

// Takes the step both on paper and at the desk.
fn take_step(step: Step, edit paper: Paper, edit day: Day) {
  match step {
    :list(which, is_on_near, from_now) => {
      (court, start) = (court_named(is_on_near), paper.now + 15 * from_now)
      game = Match { first: names[2 * which], second: names[2 * which + 1], court, start }
      enter(Line { which, court, plays: quarters(start) }, game, edit paper, edit day)
    }
    :follow(which, ahead, wait) => {
      above = copy paper.line(ahead) else return
      not_before = wait.map(it => paper.now + 15 * it)
      line = Line {
        which,
        court: above.court,
        plays: quarters(max(above.end(), not_before else 0)),
        ahead,
        not_before: not_before else 0,
      }

      listed = day.schedule.conditions.match_of(names[2 * ahead]) else panic("it's on paper")
      game = Match.after(listed, names[2 * which], names[2 * which + 1], not_before)
      enter(line, game, edit paper, edit day)
    }
    :unlist(which) => {
      paper.lines.retain(it => it.which != which)
      for edit line in paper.lines {
        if line.ahead == which { line.ahead = none }
      }

      day.unlist_match(names[2 * which], names[2 * which + 1])
    }
    :decide(which) => {
      if paper.decided.has(which) { return }
      paper.now = max(paper.now, paper.line(which)?.plays[0] else 0)
      paper.decided.push(which)
      day.record_result(names[2 * which], names[2 * which + 1])
    }
    :rain(is_on_near, length) => {
      until = paper.now + 15 * (length + 1)
      paper.rain(court_named(is_on_near), until)
      day.close_courts([court_named(is_on_near)], until)
    }
    :reopen(is_on_near) => {
      paper.reopens[court_named(is_on_near)] = 0
      day.reopen_court(court_named(is_on_near))
    }
    :wait(length) => {
      paper.now += 15 * (length + 1)
      day.schedule.advance(paper.now)
    }
  }
}

fn enter(line: Line, game: Match, edit paper: Paper, edit day: Day) {
  if paper.decided.has(line.which) { return }
  var (new_paper, new_day) = (paper, day)
  var is_accepted = true
  new_day.enter([:listing(game)]) catch _ { is_accepted = false }
  expect is_accepted == new_paper.enter(line)
  if is_accepted { (paper, day) = (new_paper, new_day) }
}

test "the order of play agrees with one that's kept on paper" (
  is_late: Bool,
  starts: [Quarters; 2],
  steps: List<Step>,
) {
  var paper = Paper { now: if is_late { 17 * 60 } else { 9 * 60 } }, day = day_on([])
  day.schedule.advance(paper.now)
  opening: List<Step> = [
    :list(0, false, starts[0] % 4),
    :follow(1, 0, none),
    :follow(2, 1, starts[1]),
  ]
  for step in opening + steps {
    take_step(step, edit paper, edit day)
    listed = day.schedule.conditions.matches
    expect listed.map(it => (it.first, it.court, it.start, it.end(), it.follows?.first))
      == paper.lines.map(it => {
        (names[2 * it.which], it.court, it.plays[0], it.end(), it.ahead.map(i => names[2 * i]))
      })
  }
}
