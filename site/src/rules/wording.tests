import ./requests/requests { Wish }
import ./testing/fixtures { any_time, small_day, span }

fn cat_asking_for(partner: Str) -> Text? {
  var day = small_day()
  day.enter(any_time(["Ada", "Ivy", "Dee"]) + [:wish("Cat", Wish { partner })])
  missed_partner_text(day, "Cat")
}

test "a partner who couldn't be had is accounted for" {
  expect cat_asking_for("Dee") == "Dee could be the next opponent, so they can't hit together."
  expect cat_asking_for("Joy") == "Joy didn't ask for a court."
  expect cat_asking_for("Ivy") == "Ivy is with Ada. Ada needed a left-hander, and Ivy is one."
}

test "a player who faces a left-hander is told whether they got one" {
  var day = small_day()
  day.enter(any_time(["Ada", "Cat"]))
  expect left_hander_text(day, "Ada")
    == "Faces a left-hander next (Bea), but isn't hitting with one."
  day.enter(any_time(["Ivy"]))
  expect left_hander_text(day, "Ada") == "Faces a left-hander next (Bea), and hits with one."
  expect left_hander_text(day, "Cat") is none
}

test "even the front of the queue can't have a partner who wants other hours" {
  var day = small_day()
  day.opening_credit["Cat"] = 9
  (early, late) = (Wish { partner: "Gil", hours: span("9-11") }, Wish { hours: span("12-13") })
  day.enter(any_time(["Eve"]) + [:wish("Cat", early), :wish("Gil", late)])
  expect missed_partner_text(day, "Cat") == "Gil isn't free in those hours."
}
