// Enter does what the read-back says, for generated pastes on generated days.
import ../clock { time_text }
import ../day { Day, listings_in }
import ../sessions { Match }
import ../matches/order_of_play { lists }
import ../testing/desk_steps { Listing, Morning, Step, after, courts, time }
import ../testing/fixtures { names }
import ../testing/ranges { When, Where, Which, Who }
import ./paste { read_lines }

type Scribble =
  | timed(Which, Where, When, is_at_night: Bool)
  | follower(Which, not_before: When?)
  | left_over(Which, ahead: Which)
  | wish(Who, When)

type UpToSixSteps = List<Step> where it.size <= 6
type Scribbles = List<Scribble> where it.size <= 8

fn title(which: Which) -> Text { "{names[2 * which]} v {names[2 * which + 1]}" }

// One at night leaves too little time for its followers.
fn start(when: When, is_at_night: Bool) -> Int {
  time(when) + if is_at_night { 765 } else { 15 }
}

fn written(scribble: Scribble) -> Text {
  match scribble {
    :timed(which, place, when, is_at_night) =>
      "{time_text(start(when, is_at_night))} {courts[place].name}: {title(which)}"
    :follower(which, none) => "followed by {title(which)}"
    :follower(which, some(when)) => "not before {time_text(time(when))}: {title(which)}"
    :left_over(which, ahead) => "followed by {title(which)} (after {title(ahead)})"
    :wish(who, when) => "{names[who]}: after {time_text(time(when))}"
  }
}

// It has a match with a follower, if those could be listed.
fn day_after(morning: Morning, ahead: Listing, steps: [Step]) -> Day {
  follower = Listing { ..ahead, which: (ahead.which + 1) % 4, follows: 2 * (ahead.which % 4) }
  var day = morning.day()
  for step in [Step.list(ahead, none), :list(follower, none)] + steps { day = after(day, step) }
  day
}

test "Enter enters just the lines that are read back as good, as they're read back" (
  morning: Morning,
  ahead: Listing,
  steps: UpToSixSteps,
  scribbles: Scribbles,
) {
  set_time_limit(120s)
  day = day_after(morning, ahead, steps)
  good = read_lines(day, scribbles.map(written).join("\n")).filter_map(line => line.entry())
  var then = copy day
  expect then.enter(good) succeeds

  // A later line for the same match or player replaces an earlier one.
  var wishes = day.wishes, matches = day.schedule.conditions.matches
  for entry in good {
    match entry {
      :wish(name, wish) => wishes[name] = wish
      :listing(game) => matches = matches.filter(it => not lists([game], it)) + [game]
    }
  }

  listed = then.schedule.conditions.matches
  expect then.wishes == wishes and listed.size == matches.size
  for game in matches {
    may_have_moved = game.follows is not none and not lists(listings_in(good), game)
    expect may_have_moved or listed.has(game)
  }
}

test "a match line is marked only if it couldn't be entered" (
  morning: Morning,
  ahead: Listing,
  steps: UpToSixSteps,
  line: (Which, Where, When, Bool),
) {
  set_time_limit(120s)
  (which, place, when, is_at_night) = line
  var day = day_after(morning, ahead, steps)
  (first, second) = (names[2 * which], names[2 * which + 1])
  if read_lines(day, written(:timed(which, place, when, is_at_night)))[0].entry() is not none
      or not day.schedule.conditions.draw.is_due(first, second) {
    return
  }

  game = Match { first, second, court: courts[place].name, start: start(when, is_at_night) }
  expect day.enter([:listing(game)]) fails _
}
