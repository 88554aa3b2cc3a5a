// A day as it was saved before its schedule had a history.
part of day

data DayV1 {
  key number: Size,
  players: List<Player>,
  schedule: ScheduleV1,
  morning_draw: Draw,
  bygone_draws: List<BygoneDraw> = [],
  opening_credit: Map<Name, Int> = Map(),
  wishes: Map<Name, Wish> = Map(),
  sacrifices: Sacrifices = Map(),
  old_rules_until: Int = 0,
}

pub DayV1 is Json

pub Day is Json {
  version = 2

  fn upgrade(take old: DayV1) -> Day {
    Day {
      number: old.number,
      players: old.players,
      schedule: old.schedule.upgraded(old.morning_draw, old.bygone_draws),
      opening_credit: old.opening_credit,
      wishes: old.wishes,
      sacrifices: old.sacrifices,
      old_rules_until: old.old_rules_until,
    }
  }
}
