// Works out when the matches start. It only proposes an order of play, and the schedule decides.
import ../clock { Span }
import ../conditions { Conditions }
import ../sessions { Match, Suspension }

// The order of play once these are entered. Only a match's last line counts, so that a time which
// is corrected further down moves nothing.
pub fn order_with(conditions: Conditions, listings: [Match]) -> List<Match> {
  claim every game in conditions.matches { lists(result, game) }
  claim every game in listings { lists(result, game) }
  claim if listings.last() is some(game) and game.follows is none { result.has(game) }

  // Only a follower moves without being entered.
  claim every game in result {
    game.follows is not none or is_unmoved(game, conditions.matches) or is_unmoved(game, listings)
  }

  var listed = conditions.matches
  for game in listings {
    invariant every it in listed { conditions.matches.has(it) or listings.has(it) }

    listed.retain(it => not it.is_between(game.first, game.second))
    listed.push(game)
  }

  change = Change { before: conditions, listings, listed }
  listed.map(game => change.timed(game, listed.size))
}

// Whether these two have a match listed, at whatever time.
pub fn lists(matches: [Match], game: Match) -> Bool {
  matches.any(it => it.is_between(game.first, game.second))
}

// Whether a match is listed already, for the same court and time.
pub fn is_unmoved(game: Match, before: [Match]) -> Bool {
  before.any(it => {
    it.first == game.first
      and it.second == game.second
      and it.court == game.court
      and it.start == game.start
      and it.suspension == game.suspension
  })
}

// `listed` has every match, with the followers still to be timed.
type Change { before: Conditions, listings: List<Match>, listed: List<Match> }

// A follower is timed afresh only if it's entered or the match ahead moves, so one that rain has
// put back stays back. The depth runs out only if matches follow each other in a ring.
fn Change.timed(self, game: Match, depth: Int) -> Match {
  claim result.first == game.first and result.second == game.second
  claim if game.follows is none or result.follows is none { result == as_ordinary(game) }

  link = game.follows else return game
  if depth <= 0 { return game }
  listed_ahead = @listed.first_where(it => game.is_behind(it) and it.court == game.court)
    else return as_ordinary(game)
  ahead = @timed(listed_ahead, depth - 1)
  if is_unmoved(ahead, @before.matches) and not lists(@listings, game) { return game }
  if @before.has_result(game) { return as_ordinary(game) }
  Match.after(ahead, game.first, game.second, link.not_before)
}

fn as_ordinary(game: Match) -> Match { Match { ..game, follows: none } }

// The order of play once a match is taken off. One that followed it keeps its time.
pub fn order_without(matches: [Match], a: Str, b: Str) -> List<Match> {
  matches.filter(game => not game.is_between(a, b)).map(game => {
    is_left_behind = matches.any(ahead => ahead.is_between(a, b) and game.is_behind(ahead))
    if is_left_behind { as_ordinary(game) } else { game }
  })
}

// The order of play once the matches on every wet court have been put back.
pub fn order_after_rain(conditions: Conditions, now: Int) -> List<Match> {
  claim result.size == conditions.matches.size
  claim every i in 0..result.size { is_put_back(result[i], conditions.matches[i], conditions) }
  claim starts_dry(result, conditions, now)

  var matches = conditions.matches
  order = List.filled_by(matches.size, i => i).sorted_by(i => conditions.matches[i].start)

  // When the last of each court's delayed matches ends.
  var busy_until = Map<Text, Int>()
  for done, index in order {
    invariant every i in 0..matches.size {
      is_put_back(matches[i], conditions.matches[i], conditions)
    }

    invariant every i in order[..done] { is_dry(matches[i], conditions, now) }

    game = conditions.matches[index]
    if conditions.has_result(game) { continue }
    wet = conditions.wet_time(game.court, now) else continue
    free_from = max(wet.until, busy_until.get(game.court) else wet.until)
    matches[index] = if game.start < wet.from {
      suspended(game, wet)
    } else {
      Match { ..game, start: max(game.start, free_from) }
    }

    if matches[index] != game {
      busy_until[game.court] = max(free_from, matches[index].end())
    }
  }

  // A follower that has a result can't wait for the match ahead.
  matches.map(game => {
    if conditions.has_result(game) and not waits_its_turn(game, matches) {
      as_ordinary(game)
    } else {
      game
    }
  })
}

// It's the same match on the same court, and no earlier. If it has a result, it hasn't moved.
pub spec fn is_put_back(game: Match, was: Match, conditions: Conditions) -> Bool {
  game.first == was.first
    and game.second == was.second
    and game.court == was.court
    and game.start >= was.start
    and if conditions.has_result(was) {
      game.start == was.start and game.suspension == was.suspension
    }
}

// No match without a result starts in a closure that's still in force.
pub spec fn starts_dry(matches: [Match], conditions: Conditions, now: Int) -> Bool {
  every game in matches { is_dry(game, conditions, now) }
}

spec fn is_dry(game: Match, conditions: Conditions, now: Int) -> Bool {
  conditions.has_result(game) or every closure in conditions.closures {
    if closure.court == game.court and closure.span.until > now {
      game.start < closure.span.from or game.start >= closure.span.until
    }
  }
}

// A match that has started loses the wet time in which it would have been played.
fn suspended(game: Match, wet: Span) -> Match {
  stopped = max(wet.from, game.suspension?.until else wet.from)
  if stopped >= min(game.end(), wet.until) { return game }
  minutes_lost = game.minutes_lost() + (wet.until - stopped)
  Match { ..game, suspension: Suspension { until: wet.until, minutes_lost } }
}

// The matches that the one between these two could follow: all but itself and those behind it.
pub fn could_follow(matches: [Match], a: Str, b: Str) -> List<Match> {
  var choices = List<Match>(), ruled_out = List<Match>()
  for game in matches.sorted_by(it => it.start) {
    if game.is_between(a, b) or ruled_out.any(it => game.is_behind(it)) {
      ruled_out.push(game)
    } else {
      choices.push(game)
    }
  }

  choices
}

pub fn is_in_order(matches: [Match]) -> Bool { matches.all(game => waits_its_turn(game, matches)) }

fn waits_its_turn(game: Match, matches: [Match]) -> Bool {
  matches.all(ahead => not game.is_behind(ahead) or ahead.end() <= game.start)
}
