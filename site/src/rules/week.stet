// A tournament week. Only one day is open at a time, so credit that has been carried forward can't
// be changed from behind.
import json { Json }
import ./clock { end_of_day }
import ./day { Day }

pub const weekdays: List<Text> = [
  "Monday", "Tuesday", "Wednesday", "Thursday", "Friday", "Saturday", "Sunday",
]

pub data Week is Json { title: Text, past: List<Day> = [], today: Day, is_invented: Bool = false }

pub fn weekday(day: Day) -> Text { weekdays[day.number] }

pub fn Week.day(self, number: Int) -> read Day { @past.get(number) else @today }

pub fn Week.is_last_day(self) -> Bool { @today.number + 1 >= weekdays.size }

pub fn Week.close_day(edit self) {
  @today.schedule.advance(end_of_day)
  if @is_last_day() { return }
  next = @today.next()
  @past.push(replace(edit @today, next))
}
