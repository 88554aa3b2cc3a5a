import json
import ../rules/planning/unplaced { unplaced }
import ../rules/reading/setup { change_courts }

test "the page opens on a day with more requests than courts" {
  week = invented_week()
  expect week.today.number == 1 and not unplaced(week.today).is_empty()
  expect json.try_decode<Week>(json.encode(week)) == week
}

test "the week plays out to a champion, with a left-hander for everyone who plays one" {
  set_time_limit(120s)
  var week = invented_week()
  for _ in 1..7 {
    enter_invented(edit week.today)
    for request in week.today.queue() {
      if request.is_warm_up() { expect week.today.schedule.is_placed(request.name) }
      expect not week.today.statement_of(request.name).hardships.has(:no_left_hander)
    }

    invent_results(edit week.today)
    week.close_day()
  }

  expect week.today.schedule.conditions.draw.entrants.count(it => it.lost_in is none) == 1
}

test "nobody who went without a court on Monday does on Tuesday" {
  week = invented_week()
  expect not unplaced(week.day(0)).is_empty()
  for player in unplaced(week.day(0)) { expect week.today.schedule.is_placed(player.name) }
}

test "an evening can be invented when only one court is left" {
  var day = read_week(invented_setup).today
  change_courts(edit day, "Lawn, practice, 7-18")
  expect invented_matches(day).size == 8
}

test "on any number of courts, the invented matches fit in the day without a clash" {
  var day = read_week(invented_setup).today
  day.set_courts(copy day.schedule.conditions.courts[..each(1..=5)])
  day.number = each(0..7)
  matches = invented_matches(day)
  for i, game in matches {
    expect game.slot().span.until <= 24 * hour
    expect not matches[..i].any(it => it.slot().overlaps(game.slot()))
  }
}
