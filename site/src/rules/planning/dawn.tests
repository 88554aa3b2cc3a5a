// Who hits at dawn, on generated evenings with courts to spare. The checks go by the clock, and not
// by what a slot earns.
import ../clock { Span }
import ../day { Entry }
import ../sessions { Match }
import ../requests/requests { Wish }
import ../testing/fixtures { court, day_on, describe, names, span }
import ../testing/ranges { Few, When }

data Hours { from: When, length: When }
data Asking { credit: Few, hours: Hours? }

test "with courts to spare, just those whose hours hold only dawn hit then, and in their hours" (
  opens: Few,
  players: [Asking; 10],
  has_match: [Bool; 4],
) {
  var day = day_on(List.filled_by(10, i => court("Court {i}", :nearby, "07:00-12:00")))
  var courts = day.schedule.conditions.courts, entries = List<Entry>()
  for edit it in courts { it.hours.from = 390 + 30 * opens }
  day.set_courts(courts)
  for i, player in players {
    day.opening_credit[names[i]] = player.credit
    day.players[i].is_left_handed = false
    hours = player.hours.map(it => Span {
      from: 360 + 30 * it.from,
      until: 390 + 30 * (it.from + it.length),
    })

    entries.push(:wish(names[i], Wish { hours }))
    if i % 2 == 1 and has_match.get(i / 2) == true {
      game = Match { first: names[i - 1], second: names[i], court: "Arena", start: 660 }
      entries.push(:listing(game))
    }
  }

  day.enter(entries)
  for i, name in names {
    hours = day.wishes[name].hours else Span { from: 0, until: 1440 }
    length = if has_match.get(i / 2) == true { 30 } else { 60 }
    starts = List
      .filled_by(10, step => courts[0].hours.from + 30 * step)
      .filter(from => hours.from <= from and from + length <= hours.until)
    got = day.schedule.session_of(name)?.slot.span else panic("there are courts to spare")
    has_only_dawn = not starts.is_empty() and starts.all(from => from < 480)
    expect (got.from < 480) == has_only_dawn
    expect not has_only_dawn or hours.covers(got)
    expect day.statement_of(name).hardships.has(:dawn) == has_only_dawn
  }
}

test "asking for dawn doesn't win the place on a match court from someone with more credit" {
  var day = day_on([court("Center", :match_court, "7-8"), court("Near", :nearby, "8-12")])
  for place, name in ["Cat", "Eve", "Gil"] { day.opening_credit[name] = 9 - place }
  any_time = Wish { wants_match_court: true }
  early = Wish { ..any_time, hours: span("7-8") }
  day.enter([:wish("Cat", early), :wish("Eve", any_time), :wish("Gil", early)])
  expect describe(day.schedule.sessions)[0] == "Cat & Eve: Center, 07:00–08:00"
}
