// Courts, and the sessions and matches that take place on them.
import json { Json }
import ./clock { Span, half_hour }
import ./players { Name, replaced }

pub table CourtKind | label: Str       | word: Str {
  match_court       | "Match court"    | "match"
  nearby            | "Practice court" | "practice"
  distant           | "Distant court"  | "distant"
}

CourtKind is Json

// `hours` is when the court is open for practice.
pub data Court is Json { key name: Text, kind: CourtKind, hours: Span }

pub data Slot is Json { court: Text, span: Span }

// The planner goes down the queue once for each of these, in this order.
pub type Round = match_courts | warm_ups | second_warm_ups | practice
Round is Json

// How a session got on the sheet. The day's turns are numbered in the order they were taken.
pub type Origin = by_hand | picked(by: Name, round: Round, turn: Int)
Origin is Json

// What a player is owed when her match with `opponent` is put back too far from her first session.
pub data SecondWarmUp is Json { key name: Name, opponent: Name, first_ends: Int }

pub fn SecondWarmUp.with_replacement(self, leaving: Str, coming: Str) -> SecondWarmUp {
  SecondWarmUp { ..self, opponent: replaced(@opponent, leaving, coming) }
}

// Only a session that has two players has a guest. If the host leaves, the guest becomes the host.
pub data Session {
  key slot: Slot,
  host: Name,
  guest: Name? = none,
  origin: Origin = :by_hand,
  is_pinned: Bool = false,
  // It may be one player's second warm-up, and her partner's only session.
  second_warm_ups: List<SecondWarmUp> = [],
}

pub Session is Json {
  host as "first"
  guest as "second"
}

pub fn Session.has(self, name: Str) -> Bool { @host == name or @guest == name }

pub fn Session.is_second_warm_up_for(self, name: Str) -> Bool {
  @second_warm_ups.any(it => it.name == name)
}

// Whether it's the session that this player's account goes by.
pub fn Session.counts_for(self, name: Str) -> Bool {
  @has(name) and not @is_second_warm_up_for(name)
}

// A first session comes before all of a player's matches. A second warm-up comes before the one
// that it's for, which may be her second of the day.
pub fn Session.leads_to(self, name: Str, game: Match) -> Bool {
  game.has(name)
    and @second_warm_ups.all(it => it.name != name or game.is_between(name, it.opponent))
}

pub fn Session.players(self) -> List<Name> {
  if @guest is some(guest) { [@host, guest] } else { [@host] }
}

pub fn Session.partner_of(self, name: Str) -> Name? {
  if @host == name { @guest } else { @host }
}

// What's left for the partner of a player who drops out.
pub fn Session.without(self, name: Str) -> Session? {
  Session {
    ..self,
    host: try @partner_of(name),
    guest: none,
    is_pinned: false,
    second_warm_ups: @second_warm_ups.filter(it => it.name != name),
  }
}

// The same players keep the session. A second warm-up in it may be for a new opponent.
pub fn Session.with_replacement(self, leaving: Str, coming: Str) -> Session {
  second_warm_ups = @second_warm_ups.map(it => it.with_replacement(leaving, coming))
  Session { ..self, second_warm_ups }
}

pub fn Session.turn(self) -> Int? {
  if @origin is :picked(_, _, turn) { turn } else { none }
}

// A session that a player was barred from, or had and gave up, so that a warm-up would fit.
pub data Sacrifice is Json { session: Session, was_booked: Bool = false }

pub fn Slot.text(self) -> Text { "{@court}, {@span.text()}" }

pub fn Slot.overlaps(self, other: Slot) -> Bool {
  @court == other.court and @span.overlaps(other.span)
}

pub const match_length = 3 * half_hour

// The match that another comes after, which is known by its players.
pub data Following is Json { first: Name, second: Name, not_before: Int? = none }

// Rain stopped a match, which resumes at `until`. `minutes_lost` counts every stoppage so far.
pub data Suspension is Json { until: Int, minutes_lost: Size }

pub data Match is Json {
  first: Name,
  second: Name,
  court: Text,
  start: Int,
  follows: Following? = none,
  suspension: Suspension? = none,
}

// The match between these two, as the one that comes after `ahead` on its court.
pub fn Match.after(ahead: Match, first: Str, second: Str, not_before: Int?) -> Match {
  Match {
    first,
    second,
    court: ahead.court,
    start: max(ahead.end(), not_before else 0),
    follows: Following { first: ahead.first, second: ahead.second, not_before },
    suspension: none,
  }
}

// The same match once a player is replaced, either in it or in the one that it follows.
pub fn Match.with_replacement(self, leaving: Str, coming: Str) -> Match {
  Match {
    ..self,
    first: replaced(@first, leaving, coming),
    second: replaced(@second, leaving, coming),
    follows: @follows.map(link => Following {
      ..link,
      first: replaced(link.first, leaving, coming),
      second: replaced(link.second, leaving, coming),
    }),
  }
}

pub fn Match.is_behind(self, ahead: Match) -> Bool {
  @follows is some(link) and ahead.is_between(link.first, link.second)
}

pub fn Match.has(self, name: Str) -> Bool { @first == name or @second == name }

pub fn Match.opponent_of(self, name: Str) -> Name {
  if @first == name { @second } else { @first }
}

pub fn Match.is_between(self, a: Str, b: Str) -> Bool {
  (@first == a and @second == b) or (@first == b and @second == a)
}

// The desk keeps a court clear for an hour and a half of play.
pub fn Match.end(self) -> Int { @start + match_length + @minutes_lost() }

pub fn Match.minutes_lost(self) -> Size { @suspension?.minutes_lost else 0 }

pub fn Match.slot(self) -> Slot {
  Slot { court: @court, span: Span { from: @start, until: @end() } }
}
