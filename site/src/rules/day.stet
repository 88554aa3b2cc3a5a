// One day at the desk: the players, their wishes and credit, and the sheet. Its parts have the
// desk's changes, each of which has to go through the schedule.
import json { Json }
import ./clock { Span, end_of_day, half_hour }
import ./conditions { Conditions, Objection, rest_before_match }
import ./players { Name, Player, is_left_handed, short_name }
import ./schedule {
  BygoneDraw, Schedule, ScheduleV1, is_as_played, is_clear_of_all, is_in_hours, is_in_way_of_match,
  keeps_the_past, pairs_opponents, suits,
}
import ./sessions { Court, Match, Sacrifice, Session, Slot }
import ./accounts/credit { Outing, Statement, balance_due, dawn_ends, statement }
import ./delays/delays {
  drop_lapsed_second_warm_ups, is_still_owed, note_delays, only_rebooks, restart_rained_off,
}
import ./draw/draw { Draw, Entrant }
import ./matches/order_of_play { lists, starts_dry }
import ./planning/planner
import ./requests/requests { Request, Wish, in_queue_order, session_length }

part accounts/statements
part booking/pins
part delays/declining
part draw/results
part history/older_days
part history/played
part planning/settling
part rain/replanning
part replacing/withdrawals
part requests/entries
part requests/queue
part seeding

pub data Day {
  // Monday is 0.
  key number: Size,
  players: List<Player>,
  schedule: Schedule,
  opening_credit: Map<Name, Int> = Map(),
  wishes: Map<Name, Wish> = Map(),
  sacrifices: Sacrifices = Map(),
  // A session that began before this was played when every unmet wish earned credit, and keeps it.
  old_rules_until: Int = 0,
}

pub type Wishes = Map<Name, Wish>
pub type Sacrifices = Map<Name, Sacrifice>

pub fn Day.first(take players: List<Player>, take courts: List<Court>, draw: Draw) -> Day {
  Day { number: 0, players, schedule: Schedule(Conditions(courts, draw)) }
}

// A blank sheet for the day after this one.
pub fn Day.next(self) -> Day {
  claim every player in @players {
    result.opening_credit.get(player.name) == @statement_of(player.name).closing()
  }

  claim every player in @players {
    result.opening_credit.get(player.name) is some(credit) and credit == @balance_due(player.name)
  }

  claim every name, _ in result.opening_credit { @players.any(player => player.name == name) }
  claim identical(result, Day {
    ..Day.first(@players, @schedule.conditions.courts, @schedule.conditions.draw),
    number: result.number,
    opening_credit: result.opening_credit,
  })

  claim result.number == @number + 1

  var next = Day.first(@players, @schedule.conditions.courts, @schedule.conditions.draw)
  next.number = @number + 1
  for player in @players {
    next.opening_credit[player.name] = @statement_of(player.name).closing()
  }

  next
}

pub fn Day.has_hit(self, name: Str) -> Bool { @schedule.has_hit(name) }

pub fn Day.short_name(self, name: Str) -> Text { short_name(@players, name) }

pub fn Day.names(self) -> List<Name> { @players.map(player => player.name) }

pub fn Day.set_courts(edit self, take courts: List<Court>) {
  claim keeps_what_was_played(old self, self)
  claim every pin in old @schedule.sessions {
    if @is_live_pin(pin) and is_in_hours(pin, courts) { @schedule.sessions.has(pin) }
  }

  var changed = @schedule
  changed.set_courts(courts)
  @settle(changed)
}
