// The court time that's there to be handed out.
import ../clock { Span, half_hour, half_hours, hour }
import ../conditions { Conditions }
import ../sessions { Court, CourtKind, Session, Slot }

// `offcuts` counts the odd half hours that taking the slot would leave on either side of it.
pub data Vacancy { slot: Slot, kind: CourtKind?, offcuts: Int }

// A slot starts on the hour or the half hour, and lasts 30 or 60 minutes of its court's hours.
pub spec fn is_slot(slot: Slot, courts: [Court]) -> Bool {
  any court in courts { is_slot_of(slot, court, 30) or is_slot_of(slot, court, 60) }
}

spec fn is_slot_of(slot: Slot, court: Court, length: Int) -> Bool {
  (from, until) = (slot.span.from, slot.span.until)
  slot.court == court.name
    and from % 30 == 0
    and until == from + length
    and court.hours.from <= from
    and until <= court.hours.until
}

// Every half hour and hour in the courts' opening times, whether or not it can be used.
pub fn all_slots(courts: [Court]) -> List<Slot> {
  claim every slot: Slot { result.has(slot) == is_slot(slot, courts) }

  courts.flat_map(court => slots_of(court, hour) + slots_of(court, half_hour))
}

fn slots_of(court: Court, length: Int) -> List<Slot> {
  claim every slot: Slot { result.has(slot) == is_slot_of(slot, court, length) }

  starts = half_hours(court.hours.from, court.hours.until - length)
  prove every slot: Slot {
    if is_slot_of(slot, court, length) { starts.has(slot.span.from) }
  }

  starts.map(from => Slot { court: court.name, span: Span { from, until: from + length } })
}

pub fn free_slots(conditions: Conditions, now: Int, sessions: [Session]) -> List<Slot> {
  all_slots(conditions.courts).filter(slot => is_free(slot, conditions, now, sessions))
}

// The free slot that ends first.
pub fn earliest_free_slot(conditions: Conditions, now: Int, sessions: [Session]) -> Slot? {
  var earliest: Slot? = none
  for slot in all_slots(conditions.courts) {
    if earliest is some(best) and best.span.until <= slot.span.until { continue }
    if is_free(slot, conditions, now, sessions) { earliest = slot }
  }

  earliest
}

fn is_free(slot: Slot, conditions: Conditions, now: Int, sessions: [Session]) -> Bool {
  slot.span.from >= now
    and not sessions.any(session => session.slot.overlaps(slot))
    and conditions.slot_objection(slot) is none
}

pub fn vacancies(conditions: Conditions, now: Int, sessions: [Session]) -> List<Vacancy> {
  free = free_slots(conditions, now, sessions)
  halves = Set.of(free.map(slot => (slot.court, slot.span.from)))
  free.map(slot => Vacancy {
    slot,
    kind: conditions.kind_of(slot.court),
    offcuts: offcuts(slot, halves),
  })
}

fn offcuts(slot: Slot, free_halves: Set<(Text, Int)>) -> Int {
  var before = 0, after = 0
  while free_halves.has((slot.court, slot.span.from - (before + 1) * half_hour)) { before += 1 }
  while free_halves.has((slot.court, slot.span.until + after * half_hour)) { after += 1 }
  before % 2 + after % 2
}
