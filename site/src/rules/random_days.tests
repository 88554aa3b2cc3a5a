// Plays generated days at the desk, and checks the brief's rules after every step. The checks are
// written out here, and don't call the schedule's own.
import ./clock { Span }
import ./day { Day }
import ./fixtures { any_time, court, day_on, names }
import ./moves { after_move }
import ./planner
import ./requests { Wish }
import ./sessions { Match }
import ./unplaced { unplaced }
import ./vacancies { free_slots }

const courts = [
  court("Center", :match_court, "8-9"), court("Near", :nearby, "7-9:30"),
  court("Far", :distant, "9-10:30"),
]

type Who = Int where 0 <= it < 10
type Where = Int where 0 <= it < 3
type When = Int where 0 <= it < 9

type Step =
  | wish(Who, from: When?, partner: Who?, wants_match_court: Bool, wants_left_hander: Bool)
  | rest(Who)
  | list(Who, Where, When)
  | win(Who)
  | take_back(Who)
  | pin(Who, Bool)
  | swap_players(Who, Who)
  | swap_sessions(Who, Who)
  | move_player(Who, Where, When)
  | rain(Where, When)
  | reopen(Where)
  | tick
  | replan
  | next_day

fn time(when: When) -> Int { 420 + 30 * when }

fn play(edit day: Day, step: Step) {
  draw = copy day.schedule.conditions.draw
  match step {
    :wish(who, from, partner, wants_match_court, wants_left_hander) => {
      hours = from.map(when => Span { from: time(when), until: time(when) + 90 })
      wish = Wish {
        hours,
        partner: partner.map(it => names[it]),
        wants_match_court,
        wants_left_hander,
      }

      day.enter([:wish(names[who], wish)])
    }
    :rest(who) => day.enter([:wish(names[who], Wish { is_resting: true })])
    :list(who, place, when) => {
      (first, second) = draw.due_matches().get(who % 4) else return
      day.enter([:listing(Match { first, second, court: courts[place].name, start: time(when) })])
    }
    :win(who) => day.record_result(names[who], draw.next_opponents(names[who]).first() else return)
    :take_back(who) => day.take_back_result(names[who])
    :pin(who, is_pinned) => day.set_pinned(names[who], is_pinned)
    :swap_players(a, b) => day = after_move(day, :swap_players(names[a], names[b]))
    :swap_sessions(a, b) => day = after_move(day, :swap_sessions(names[a], names[b]))
    :move_player(who, place, when) =>
      day = after_move(day, :move_player(names[who], courts[place].name, time(when)))
    :rain(place, when) =>
      day.close_courts([courts[place].name], max(time(when), day.schedule.now + 30))
    :reopen(place) => day.reopen_court(courts[place].name)
    :tick => day.schedule.advance(max(420, day.schedule.now) + 30)
    :replan => day.replan()
    :next_day => {
      day = day.next()
      day.enter(any_time(names))
    }
  }
}

// As on the page, a step that's refused changes nothing.
fn after(day: Day, step: Step) -> Day {
  var changed = day
  play(edit changed, step) catch _ { return day }
  changed
}

fn crowded_day() -> Day {
  var day = day_on(courts)
  day.enter(any_time(names))
  day
}

fn expect_a_sound_sheet(day: Day) {
  (sessions, conditions) = (day.schedule.sessions, day.schedule.conditions)
  var in_use = Set<Text>()
  for session in sessions {
    span = session.slot.span
    for user in session.players() + [session.slot.court] {
      for minute in span.from..span.until by 30 {
        expect not in_use.has("{user} {minute}")
        in_use.add("{user} {minute}")
      }
    }

    for game in conditions.matches {
      if session.has(game.first) or session.has(game.second) { expect span.until <= game.start }
    }

    for (a, b) in conditions.draw.due_matches() {
      expect span.until <= day.schedule.now or not (session.has(a) and session.has(b))
    }
  }
}

fn expect_no_court_wasted(day: Day) {
  conditions = day.schedule.conditions
  free = free_slots(conditions, day.schedule.now, day.schedule.sessions)
  for player in unplaced(day) {
    expect not free.any(slot => conditions.is_in_time(player.name, slot))
  }
}

test "whatever the desk does, the sheet is sound and the past stays put" (steps: List<Step>) {
  set_time_limit(120s)
  var day = crowded_day()
  for step in steps {
    finished = day.schedule.sessions.filter(it => it.slot.span.until <= day.schedule.now)
    day = after(day, step)
    expect_a_sound_sheet(day)
    expect_no_court_wasted(day)
    expect step == :next_day or finished.all(session => day.schedule.sessions.has(session))
  }
}

test "the schedule never has to turn down what the planner proposes" (steps: List<Step>) {
  set_time_limit(120s)
  var day = crowded_day()
  for step in steps { day = after(day, step) }
  day.schedule.adopt([])
  proposals = planner.propose(day.schedule, day.queue())
  day.schedule.adopt(proposals)
  expect day.schedule.sessions == proposals
}

test "seeding makes no difference to any sheet or account" (steps: List<Step>, seeds: [u8; 10]) {
  set_time_limit(120s)
  var unseeded = crowded_day(), seeded = crowded_day()
  for i, seed in seeds { seeded.players[i].seed = Int(seed) }
  for step in [Step.replan] + steps {
    (unseeded, seeded) = (after(unseeded, step), after(seeded, step))
    expect seeded.schedule == unseeded.schedule and seeded.opening_credit == unseeded.opening_credit
  }
}
