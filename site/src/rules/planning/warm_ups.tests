import ../day { Day }
import ../testing/fixtures { names }
import ../testing/ranges { Who }
import ../testing/tight_days { TightDay, could_fit, playing }

// Every session that could be booked next, or made by joining someone who's alone.
fn choices(day: Day, picker: Name) -> List<Session> {
  schedule = day.schedule
  var found =
    schedule.sessions.filter(it => it.guest is none).map(it => Session { ..it, guest: picker })
  for slot in free_slots(schedule.conditions, 0, schedule.sessions) {
    found.push(Session { slot, host: picker })
    for guest in names.filter(it => not schedule.is_placed(it)) {
      found.push(Session { slot, host: picker, guest })
    }
  }

  found.filter(it => schedule.conditions.objection(it) is none)
}

test "a session is barred just if it would cost a warm-up" (
  tight: TightDay,
  picks: [(Who, u8); 4],
) {
  set_time_limit(120s)
  var day = tight.planned()

  // A walkover makes one player the possible next opponent of two who are warming up.
  if tight.unlisted < 4 {
    day.record_result(names[2 * tight.unlisted], names[2 * tight.unlisted + 1])
  }

  day.schedule.adopt([])
  var warm_ups = WarmUps(day.schedule, names), owed = List<Name>()
  for name in playing(day) {
    fits = could_fit(day, owed + [name], [])
    expect warm_ups.admit(name) == fits
    if fits { owed.push(name) }
  }

  for (who, which) in picks {
    if day.schedule.is_placed(names[who]) { continue }
    var allowed = List<Session>()
    for choice in choices(day, names[who]) {
      fits =
        could_fit(day, owed, day.schedule.sessions.filter(it => it.slot != choice.slot) + [choice])
      expect warm_ups.allows(choice) == fits
      if fits { allowed.push(choice) }
      if choice.host == names[who] and choice.guest is some(partner) {
        company = warm_ups.company_for(choice.host, choice.slot.span)
        expect fits == if company is :only(partners) { partners.has(partner) } else { true }
      }
    }

    if allowed.is_empty() { continue }
    session = allowed[which % allowed.size]
    warm_ups.book(session)
    day.schedule.cancel(session.host)
    day.schedule.book(session)
  }
}
