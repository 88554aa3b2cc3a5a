// Works out when the matches start. It only proposes an order of play, and the schedule decides.
import ./clock { Span }
import ./conditions { Conditions }
import ./sessions { Match, Suspension }

// The order of play once these are entered. Only a match's last line counts, so that a time which
// is corrected further down moves nothing.
pub fn order_with(conditions: Conditions, listings: [Match]) -> List<Match> {
  claim every game in conditions.matches { lists(result, game) }
  claim every game in listings { lists(result, game) }

  var listed = conditions.matches
  for game in listings {
    listed.retain(it => not it.is_between(game.first, game.second))
    listed.push(game)
  }

  change = Change { before: conditions, listings, listed }
  listed.map(game => change.timed(game, listed.size))
}

// Whether these two have a match listed, at whatever time.
pub fn lists(matches: [Match], game: Match) -> Bool {
  matches.any(it => it.is_between(game.first, game.second))
}

// Whether a match is listed already, for the same court and time.
pub fn is_unmoved(game: Match, before: [Match]) -> Bool {
  before.any(it => it == Match { ..game, follows: it.follows })
}

// `listed` has every match, with the followers still to be timed.
type Change { before: Conditions, listings: List<Match>, listed: List<Match> }

// A follower is timed afresh only if it's entered or the match ahead moves, so one that rain has
// put back stays back. The depth runs out only if matches follow each other in a ring.
fn Change.timed(self, game: Match, depth: Int) -> Match {
  claim result.first == game.first and result.second == game.second

  link = game.follows else return game
  if depth <= 0 { return game }
  listed_ahead = @listed.first_where(it => game.is_behind(it) and it.court == game.court)
    else return as_ordinary(game)
  ahead = @timed(listed_ahead, depth - 1)
  if is_unmoved(ahead, @before.matches) and not lists(@listings, game) { return game }
  if @before.has_result(game) { return as_ordinary(game) }
  Match.after(ahead, game.first, game.second, link.not_before)
}

fn as_ordinary(game: Match) -> Match { Match { ..game, follows: none } }

// The order of play once a match is taken off. One that followed it keeps its time.
pub fn order_without(matches: [Match], a: Str, b: Str) -> List<Match> {
  matches.filter(game => not game.is_between(a, b)).map(game => {
    is_left_behind = matches.any(ahead => ahead.is_between(a, b) and game.is_behind(ahead))
    if is_left_behind { as_ordinary(game) } else { game }
  })
}

// The order of play once the matches on every wet court have been put back.
pub fn order_after_rain(conditions: Conditions, now: Int) -> List<Match> {
  var matches = conditions.matches

  // When the last of each court's delayed matches ends.
  var busy_until = Map<Text, Int>()
  for index in List.filled_by(matches.size, i => i).sorted_by(i => conditions.matches[i].start) {
    game = conditions.matches[index]
    if conditions.has_result(game) { continue }
    wet = conditions.wet_time(game.court, now) else continue
    free_from = max(wet.until, busy_until.get(game.court) else wet.until)
    matches[index] = if game.start < wet.from {
      suspended(game, wet)
    } else {
      Match { ..game, start: max(game.start, free_from) }
    }

    if matches[index] != game {
      busy_until[game.court] = max(free_from, matches[index].end())
    }
  }

  // A follower that has a result can't wait for the match ahead.
  matches.map(game => {
    if conditions.has_result(game) and not waits_its_turn(game, matches) {
      as_ordinary(game)
    } else {
      game
    }
  })
}

// A match that has started loses the wet time in which it would have been played.
fn suspended(game: Match, wet: Span) -> Match {
  stopped = max(wet.from, game.suspension?.until else wet.from)
  if stopped >= min(game.end(), wet.until) { return game }
  minutes_lost = game.minutes_lost() + (wet.until - stopped)
  Match { ..game, suspension: Suspension { until: wet.until, minutes_lost } }
}

// The matches that the one between these two could follow: all but itself and those behind it.
pub fn could_follow(matches: [Match], a: Str, b: Str) -> List<Match> {
  var choices = List<Match>(), ruled_out = List<Match>()
  for game in matches.sorted_by(it => it.start) {
    if game.is_between(a, b) or ruled_out.any(it => game.is_behind(it)) {
      ruled_out.push(game)
    } else {
      choices.push(game)
    }
  }

  choices
}

pub fn is_in_order(matches: [Match]) -> Bool { matches.all(game => waits_its_turn(game, matches)) }

fn waits_its_turn(game: Match, matches: [Match]) -> Bool {
  matches.all(ahead => not game.is_behind(ahead) or ahead.end() <= game.start)
}
