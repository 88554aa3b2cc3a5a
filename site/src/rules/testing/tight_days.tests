// Days with more warm-ups than room, for the tests to generate, and a slow search for what could
// fit on them, which shares nothing with the planner.
import ../clock { Span }
import ../day { Day, Entry }
import ../players { Name }
import ../sessions { Court, Match, Session, Slot }
import ../requests/requests { Wish }
import ./desk_steps { courts, time }
import ./fixtures { day_on, names }
import ./ranges { Few, When, Who }

pub data Opening { from: Few, length: Few }
pub data Asking { credit: Few, from: When?, partner: Who?, wants_match_court: Bool }

pub data TightDay {
  openings: [Opening; 3],
  matches: [When; 4],
  unlisted: Who,
  players: [Asking; 10],
}

pub fn TightDay.planned(self) -> Day {
  var open = courts
  for i, opening in @openings {
    from = time(opening.from) + 30 * i
    open[i].hours = Span { from, until: from + 30 * max(1, opening.length) }
  }

  var day = day_on(open), entries = List<Entry>()
  for i, player in @players {
    day.opening_credit[names[i]] = player.credit
    entries.push(:wish(names[i], Wish {
      hours: player.from.map(when => Span { from: time(when), until: time(when) + 60 }),
      partner: player.partner.map(who => names[(i + 1 + who % 9) % 10]),
      wants_match_court: player.wants_match_court,
    }))
  }

  for i, when in @matches {
    if i == @unlisted { continue }
    (first, second) = (names[2 * i], names[2 * i + 1])
    entries.push(:listing(Match { first, second, court: "Arena", start: time(when) + 60 }))
  }

  day.enter(entries)
  day
}

// The same day, but some matches were first down for 05:30, and were put back after their players
// had warmed up on a court of their own. It's 06:30.
pub data DelayedDay { tight: TightDay, is_delayed: [Bool; 3] }

pub fn DelayedDay.planned(self) -> Day {
  var day = @tight.planned()
  conditions = copy day.schedule.conditions
  delayed = List
    .filled_by(conditions.matches.size, i => i)
    .filter(i => @is_delayed.get(i) else true)
    .map(i => conditions.matches[i])
  day.enter(delayed.map(game => Entry.listing(Match { ..game, start: 330 })))
  dawn = Court { name: "Dawn", kind: :distant, hours: Span { from: 150, until: 300 } }
  day.set_courts(conditions.courts + [dawn])
  day.schedule.advance(390)
  day.enter(delayed.map(game => Entry.listing(game)))
  day
}

// Those who have a match and want a court, in queue order.
pub fn playing(day: Day) -> List<Name> {
  day.queue().map(it => it.name).filter(name => day.schedule.conditions.match_of(name) is not none)
}

pub fn is_fixed(day: Day, session: Session) -> Bool {
  session.is_pinned or session.slot.span.from < day.schedule.now
}

// Those who have a second warm-up on the sheet, in queue order.
pub fn with_second_warm_up(day: Day) -> List<Name> {
  day.queue()
    .map(it => it.name)
    .filter(name => day.schedule.sessions.any(it => it.is_second_warm_up_for(name)))
}

// Whether a second warm-up at this time would be half an hour, and end between three hours and half
// an hour before the match that was put back.
pub fn is_timely(day: Day, name: Str, span: Span) -> Bool {
  opponent = day.schedule.second_warm_up_of(name)?.opponent else return false
  game = day.schedule.conditions.match_between(name, opponent) else return false
  span.until - span.from == 30 and game.start - 180 <= span.until <= game.start - 30
}

// Whether all these players, and the second warm-ups of those in `again`, could be on a sheet that
// has these sessions. It tries every way.
pub fn could_fit(day: Day, players: [Name], sessions: [Session], again: List<Name> = []) -> Bool {
  conditions = day.schedule.conditions
  waiting = players.filter(name => not sessions.any(it => it.has(name)))
    + again.filter(name => not sessions.any(it => it.is_second_warm_up_for(name)))
  name = waiting.min_by(it => conditions.match_of(it)?.start else 0) else return true
  for i, session in sessions {
    if session.guest is not none or is_fixed(day, session) { continue }
    var joined: List<Session> = sessions
    joined[i] = day.schedule.marked(Session { ..session, guest: name })
    if would_do(day, name, joined[i]) and could_fit(day, players, joined, again) { return true }
  }

  for court in conditions.courts {
    for from in court.hours.from..court.hours.until by 30 {
      slot = Slot { court: court.name, span: Span { from, until: from + 30 } }
      if from < day.schedule.now or sessions.any(it => it.slot.overlaps(slot)) { continue }
      alone = day.schedule.marked(Session { slot, host: name })
      if would_do(day, name, alone) and could_fit(day, players, sessions + [alone], again) {
        return true
      }
    }
  }

  false
}

fn would_do(day: Day, name: Str, session: Session) -> Bool {
  day.schedule.conditions.objection(session) is none
    and (not session.is_second_warm_up_for(name) or is_timely(day, name, session.slot.span))
}
