// A tournament week. Only one day is open at a time, so credit that has been carried forward can't
// be changed from behind.
import json { Json }
import ./clock { end_of_day }
import ./conditions { Conditions }
import ./day { Day }

pub const weekdays: List<Text> = [
  "Monday", "Tuesday", "Wednesday", "Thursday", "Friday", "Saturday", "Sunday",
]

pub data Week { title: Text, past: List<Day> = [], today: Day, is_invented: Bool = false }

pub Week is Json {
  is_saved = true
  version = 2

  fn upgrade(take old: WeekV1) -> Week {
    Week {
      title: old.title,
      past: old.past.map(day => with_credit_kept(day)),
      today: with_credit_kept(old.today),
      is_invented: old.is_invented,
    }
  }
}

// A week that was saved when even a wish that couldn't be met earned credit.
data WeekV1 { title: Text, past: List<Day> = [], today: Day, is_invented: Bool = false }
pub WeekV1 is Json

fn with_credit_kept(day: Day) -> Day { Day { ..day, old_rules_until: day.schedule.now } }

pub fn weekday(day: Day) -> Text { weekdays[day.number] }

pub fn Week.day(self, number: Int) -> read Day { @past.get(number) else @today }

pub fn Week.is_last_day(self) -> Bool { @today.number + 1 >= weekdays.size }

pub fn Week.close_day(edit self) {
  spec was = old @today
  spec is_sunday = was.number >= 6

  // The day is put away as it stood, and no earlier day changes.
  claim @past.size == old @past.size + if is_sunday { 0 } else { 1 }
  claim every i in 0..old @past.size { identical(@past[i], (old @past)[i]) }
  claim is_closed_copy(if is_sunday { @today } else { @past[old @past.size] }, was)

  // Each player opens with the balance that the closed day's account carries forward.
  claim is_sunday or every player in was.players {
    @today.opening_credit.get(player.name)
      == @past[old @past.size].statement_of(player.name).closing()
  }

  // Nothing that earned credit is carried on, where it would earn it again.
  claim is_sunday or is_blank_day_after(@today, was)

  @today.schedule.advance(end_of_day)
  if @is_last_day() { return }
  next = @today.next()
  @past.push(replace(edit @today, next))
}

spec fn is_closed_copy(closed: Day, day: Day) -> Bool {
  identical(closed, Day { ..day, schedule: closed.schedule })
    and closed.schedule.now >= end_of_day
    and closed.schedule.sessions == day.schedule.sessions
    and closed.schedule.conditions == day.schedule.conditions
    and identical(closed.schedule.washouts, day.schedule.washouts)
}

spec fn is_blank_day_after(next: Day, day: Day) -> Bool {
  (courts, draw) = (day.schedule.conditions.courts, day.schedule.conditions.draw)
  next.number == day.number + 1
    and next.players == day.players
    and next.schedule.conditions == Conditions { courts, draw, morning_draw: draw }
    and next.schedule.now == 0
    and next.schedule.sessions.is_empty()
    and next.schedule.washouts.size == 0
    and next.wishes.size == 0
}
