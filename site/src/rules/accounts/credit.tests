import ../day { Day, Entry }
import ../sessions { Court, Match, Session, Slot }
import ../requests/requests { Wish }
import ../testing/fixtures { any_time, at, court, day_on, day_with, hit, names, small_day, span }
import ../testing/ranges { Who }

fn outing(times: Str, court: CourtKind) -> Outing {
  Outing { span: span(times), court, partner: "Cat" }
}

test "dawn and distance earn credit, and an ordinary slot earns none" {
  ada = Request { name: "Ada" }
  expect statement(1, ada, outing("7:30-8:30", :distant), false).closing() == 6
  expect statement(1, ada, outing("8-9", :nearby), false).closing() == 1
  expect statement(1, ada, none, false).closing() == 6
  expect statement(1, none, none, false).closing() == 1
}

test "each unmet wish earns credit" {
  wish = Wish { hours: span("9-10"), partner: "Eve", wants_match_court: true }
  ada = Request { name: "Ada", wish, faces_left_hander: true }
  missed = hardships_of(ada, outing("10-10:30", :nearby))
  expect missed == [:wrong_time, :no_match_court, :cut_short, :no_left_hander, :wrong_partner]
  expect credit_for(missed) == 9
  expect hardships_of(ada, Outing { ..outing("9-10", :match_court), partner: "Eve" }).is_empty()
}

test "a match court costs four credit, or all there is, and only if it was asked for" {
  asker = Request { name: "Ada", wish: Wish { wants_match_court: true } }
  center = outing("9-10", :match_court)
  expect statement(7, asker, center, false).closing() == 3
  expect statement(2, asker, center, false).closing() == 0
  expect statement(7, Request { name: "Ada" }, center, false).closing() == 7
}

// Times go in quarters of an hour, so that some fall between the sheet's lines.
type Quarter = Int where 0 <= it < 10
data Hours { from: Quarter, length: Quarter }

fn Hours.span(self) -> Span {
  Span { from: 480 + 15 * @from, until: 510 + 15 * (@from + @length) }
}

// Whether the desk could book Cat a whole session in those hours, on this empty sheet.
fn could_book(empty: Day, hours: Span, length: Int) -> Bool {
  for from in 0..1440 by 30 {
    span = Span { from, until: from + length }
    for court in empty.schedule.conditions.courts {
      session = Session { slot: Slot { court: court.name, span }, host: "Cat" }
      if hours.covers(span) and empty.schedule.objection(session) is none { return true }
    }
  }

  false
}

test "an unmet wish earns just if it could have been met on a dry and empty day" (
  open: [Hours; 2],
  wanted: Hours,
  partner: Who,
  match_start: Quarter?,
  has_won: Bool,
  wet_until: Quarter,
) {
  var day = day_on(List.filled_by(2, i => Court {
    name: "Court {i}",
    kind: :nearby,
    hours: open[i].span(),
  }))

  if match_start is some(start) {
    day.schedule.list_matches([
      Match { first: "Cat", second: "Dee", court: "Arena", start: 570 + 15 * start },
    ])
  } else if has_won {
    day.record_result("Cat", "Dee")
  }

  could_have_hours = could_book(day, wanted.span(), if match_start is none { 60 } else { 30 })
  could_have_partner = not day.schedule.conditions.draw.may_meet_next("Cat", names[partner])
  wish = Wish { hours: wanted.span(), partner: names[partner] }
  day.enter(any_time(["Eve", "Gil", "Joy"]) + [:wish("Cat", wish)])
  day.close_courts(["Court 0"], 480 + 15 * wet_until)

  session = day.schedule.session_of("Cat") else return
  hardships = day.statement_of("Cat").hardships
  expect hardships.has(:wrong_time)
    == (could_have_hours and not wanted.span().covers(session.slot.span))
  expect hardships.has(:wrong_partner)
    == (could_have_partner and session.partner_of("Cat") != names[partner])
}

test "today's dawn slot buys tomorrow's match court" {
  var day = day_with([hit("Cat", "Eve", "Near", "7-8"), hit("Gil", "Joy", "Near", "9-10")]).next()
  expect day.credit_of("Cat") == 3 and day.credit_of("Gil") == 0
  day.enter(["Gil", "Joy", "Cat", "Eve"].map(name => Entry.wish(name, Wish {
    wants_match_court: true,
  })))

  for name in ["Cat", "Eve"] { expect day.schedule.session_of(name)?.slot.court == "Center" }
  expect day.next().credit_of("Cat") == 0 and day.next().credit_of("Gil") == 1
}

test "a partner who's lost to one of the day's results still earns" {
  var day = small_day()
  day.enter(any_time(["Ada", "Gil"]) + [:wish("Cat", Wish { partner: "Ada" })])
  day.schedule.advance(at("7"))
  day.record_result("Ada", "Bea")
  expect day.statement_of("Cat").hardships.has(:wrong_partner)
}
