// The week that's on the desk, which is kept in the browser.
import storage
import ./rules/week { Week }
import ./sample/sample { invented_week }

live saved = storage.slot("week", invented_week())

// The day that's being looked back at, if it isn't the open one.
var earlier_day: Int? = none

pub live week: Week = @saved.value
pub live day = @week.day(@earlier_day else @week.today.number)
pub live is_open = @day.number == @week.today.number

pub fn show_day(number: Int) {
  @earlier_day = if number < @week.today.number { number } else { none }
}
