// A wish that's made on the day gets the best place that's left, on generated sheets.
import ../clock { Span }
import ../day { Day }
import ../sessions { Session, Slot }
import ../requests/requests { Wish }
import ../testing/desk_steps { has_all_of, time }
import ../testing/fixtures { names, small_day }
import ../testing/ranges { When, Where, Who }
import ./vacancies { all_slots }

data Booking { host: Who, guest: Who?, place: Where, when: When }

fn morning_with(bookings: [Booking]) -> Day {
  var day = small_day()
  for booking in bookings {
    span = Span { from: time(booking.when), until: time(booking.when) + 60 }
    slot = Slot { court: day.schedule.conditions.courts[booking.place].name, span }
    session = Session { slot, host: names[booking.host], guest: booking.guest.map(it => names[it]) }

    day.schedule.book(session) catch _ { continue }
    for name in session.players() { day.wishes[name] = Wish {} }
  }

  day.schedule.advance(time(0))
  day
}

// She doesn't mind dawn in her hours if they end before 09:00, and so hold no later hour.
fn hardship(day: Day, name: Str) -> Int {
  is_asked_for = day.wishes.get(name)?.hours is some(hours)
    and hours.until < 540
    and day.schedule.session_of(name) is some(own)
    and hours.covers(own.slot.span)
  day.statement_of(name).hardships
    .filter(it => it != :dawn or not is_asked_for)
    .sum(it => it.credit)
}

// Every other sheet on which only this player has moved.
fn alternatives(take day: Day, name: Str) -> List<Day> {
  day.schedule.vacate(name)
  alone = all_slots(day.schedule.conditions.courts).map(slot => Session { slot, host: name })
  beside =
    day.schedule.sessions.filter(it => it.guest is none).map(it => Session { ..it, guest: name })
  var found = List<Day>()
  for session in alone + beside {
    var other = day
    other.schedule.cancel(session.host)
    other.schedule.book(session) catch _ { continue }
    found.push(other)
  }

  found
}

test "no free slot or empty place would have suited a latecomer better" (
  bookings: [Booking; 6],
  who: Who,
  from: When?,
  partner: Who?,
  wants_match_court: Bool,
) {
  var day = morning_with(bookings)
  name = names[who]
  wish = Wish {
    hours: from.map(when => Span { from: time(when), until: time(when) + 90 }),
    partner: partner.map(it => names[it]),
    wants_match_court,
  }

  if day.wishes.get(name) == wish { return }
  (booked, is_met) = (copy day.schedule.session_of(name), has_all_of(wish, name, day))
  day.enter([:wish(name, wish)])
  if is_met {
    expect day.schedule.session_of(name) == booked
    return
  }

  // Match courts are dealt first, and one that's asked for is taken whoever is there to hit with.
  if day.schedule.session_of(name)?.origin is some(:picked(_, :match_courts, _)) { return }
  for other in alternatives(day, name) { expect hardship(day, name) <= hardship(other, name) }
}
