import ./fixtures { span }
import ./requests { Wish }

fn outing(times: Str, court: CourtKind) -> Outing {
  Outing { span: span(times), court, partner: "Cat" }
}

test "dawn and distance earn credit, and an ordinary slot earns none" {
  ada = Request { name: "Ada" }
  expect statement(1, ada, outing("7:30-8:30", :distant), false).closing() == 6
  expect statement(1, ada, outing("8-9", :nearby), false).closing() == 1
  expect statement(1, ada, none, false).closing() == 6
  expect statement(1, none, none, false).closing() == 1
}

test "each unmet wish earns credit" {
  wish = Wish { hours: span("9-10"), partner: "Eve", wants_match_court: true }
  ada = Request { name: "Ada", wish, faces_left_hander: true }
  missed = hardships_of(ada, outing("10-10:30", :nearby))
  expect missed == [:wrong_time, :no_match_court, :cut_short, :no_left_hander, :wrong_partner]
  expect credit_for(missed) == 9
  expect hardships_of(ada, Outing { ..outing("9-10", :match_court), partner: "Eve" }).is_empty()
}

test "a match court costs four credit, or all there is, and only if it was asked for" {
  asker = Request { name: "Ada", wish: Wish { wants_match_court: true } }
  center = outing("9-10", :match_court)
  expect statement(7, asker, center, false).closing() == 3
  expect statement(2, asker, center, false).closing() == 0
  expect statement(7, Request { name: "Ada" }, center, false).closing() == 7
}
