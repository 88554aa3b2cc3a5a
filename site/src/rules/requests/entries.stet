// Entering wishes and matches, and taking them off again.
part of day

// Something that the desk types or pastes.
pub type Entry = listing(Match) | wish(Name, Wish)

pub fn listings_in(entries: [Entry]) -> List<Match> {
  entries.filter_map(entry => if entry is :listing(game) { some(game) } else { none })
}

pub fn Day.enter(edit self, entries: [Entry]) {
  claim if succeeds { has_wishes(entries, old @wishes, @wishes) }
  claim if succeeds { has_matches(entries, old @schedule, @schedule) }
  claim keeps_what_was_played(old self, self)
  claim every pin in old @schedule.sessions {
    if @is_live_pin(pin) and is_clear_of_all(pin, @schedule.conditions.matches) {
      @schedule.sessions.has(pin)
    }
  }

  var changed = @schedule
  note_entries(entries, @left_handers_of(@names()), edit @wishes, edit changed)
  @settle(changed)
}

fn note_entries(
  entries: [Entry],
  left_handers: [Name],
  edit wishes: Wishes,
  edit schedule: Schedule,
) {
  claim if succeeds { has_wishes(entries, old wishes, wishes) }
  claim if succeeds { has_matches(entries, old schedule, schedule) }
  claim keeps_the_past(old schedule, schedule)
  claim every pin in old schedule.sessions {
    if pin.is_pinned and is_clear_of_all(pin, schedule.conditions.matches) {
      schedule.sessions.has(pin)
    }
  }

  (listings, earlier, earlier_wishes) = (listings_in(entries), copy schedule, copy wishes)
  if not listings.is_empty() { schedule.list_matches(listings) }
  note_delays(edit schedule, earlier.conditions.matches)
  for index, entry in entries {
    invariant every name: Name {
      wishes.get(name) == (latest_wish(entries[..index], name) else (old wishes).get(name))
    }

    if entry is :wish(name, wish) { set_wish(name, wish, edit wishes, schedule) }
  }

  // A player with a new wish goes back into the queue, unless she's pinned or her session meets it.
  // That goes by the sheet as it stood, so it's no matter if her partner has just left.
  for entry in entries {
    :wish(name, _) = entry else continue
    wish = wishes[name]
    if earlier_wishes.get(name) != wish and not is_met(name, wish, earlier, left_handers) {
      schedule.release(name)
    }
  }
}

fn set_wish(name: Str, wish: Wish, edit wishes: Wishes, schedule: Schedule) {
  if wishes.get(name) == wish { return }
  if schedule.has_hit(name) { fail Objection.already_begun }
  wishes[name] = wish
}

// As for credit, someone who has the partner that she names has turned down a left-hander.
fn is_met(name: Str, wish: Wish, schedule: Schedule, left_handers: [Name]) -> Bool {
  session = schedule.session_of(name) else return false
  partner = session.partner_of(name)
  has_company = if wish.partner is some(wanted) {
    partner == wanted
  } else {
    not wish.wants_left_hander or left_handers.any(it => partner == it)
  }

  not wish.is_resting
    and has_company
    and wish.allows(session.slot.span)
    and (not wish.wants_match_court
      or schedule.conditions.kind_of(session.slot.court) == :match_court)
}

fn Day.left_handers_of(self, names: [Name]) -> List<Name> {
  names.filter(name => is_left_handed(@players, name))
}

// Nothing that's entered is dropped. Each player is left with their latest wish.
spec fn has_wishes(entries: [Entry], before: Wishes, after: Wishes) -> Bool {
  every name: Name {
    after.get(name) == (latest_wish(entries, name) else before.get(name))
  }
}

spec fn latest_wish(entries: [Entry], name: Str) -> Wish? {
  if (try entries.last()) is :wish(who, wish) and who == name { return wish }
  latest_wish(entries[..entries.size - 1], name)
}

// Each match that's entered is listed, and so are those that were before.
spec fn has_matches(entries: [Entry], before: Schedule, after: Schedule) -> Bool {
  has_earlier = every game in before.conditions.matches { lists(after.conditions.matches, game) }
  has_earlier and every entry in entries {
    if entry is :listing(game) { lists(after.conditions.matches, game) }
  }
}

pub fn Day.withdraw_wish(edit self, name: Str) {
  claim keeps_what_was_played(old self, self)
  claim every pin in old @schedule.sessions {
    if @is_live_pin(pin) { @schedule.sessions.has(pin) }
  }

  forget_wish(name, edit @wishes, @schedule)
  @settle(copy @schedule)
}

fn forget_wish(name: Str, edit wishes: Wishes, schedule: Schedule) {
  if schedule.has_hit(name) { fail Objection.already_begun }
  wishes.retain((other, _) => other != name)
}

pub fn Day.unlist_match(edit self, a: Str, b: Str) {
  claim keeps_what_was_played(old self, self)
  claim every pin in old @schedule.sessions {
    if @is_live_pin(pin) { @schedule.sessions.has(pin) }
  }

  var changed = @schedule
  changed.unlist_match(a, b)
  @settle(changed)
}
