// Everything about a day that the desk has to plan around, and what that forbids.
import json { Json }
import ./clock { Span, half_hour, hour }
import ./players { Name }
import ./sessions { Court, CourtKind, Match, SecondWarmUp, Session, Slot }
import ./draw/draw { Draw }

// A warm-up ends at least this long before the player's match.
pub const rest_before_match = half_hour

// A session that ends any longer than this before a delayed match no longer serves as a warm-up.
pub const stays_warm_for = 3 * hour

pub data Conditions is Json {
  courts: List<Court>,
  draw: Draw,
  // Credit for missing a left-hander or a partner goes by the draw as it stood when the day began,
  // so that an afternoon's result can't change what the morning earned. Only a replacement changes
  // it.
  morning_draw: Draw,
  matches: List<Match> = [],
  closures: List<Slot> = [],
}

// Why a session or a match can't go on the sheet, or why one of those or the draw can't be changed.
pub type Objection =
  | outside_hours
  | wet
  | match_on_court
  | court_taken
  | already_begun
  | under_way(Session)
  | already_booked(Name)
  | not_asking(Name)
  | too_near_match(Name)
  | opponents(Name, Name)
  | no_second_warm_up(Name)
  | unfit_for_second_warm_up(Name)
  | costs_first_warm_up(Name)
  | not_due(Match)
  | out_of_order
  | past_midnight(Match)
  | week_over
  | not_a_player(Name)
  | not_in_draw(Name)
  | already_in_draw(Name)
  | has_won(Name)
  | has_lost(Name)
  | match_begun(Match)

// A day with no matches or closures yet.
pub fn Conditions.new(take courts: List<Court>, draw: Draw) -> Conditions {
  Conditions { courts, draw, morning_draw: draw }
}

pub fn Conditions.kind_of(self, court: Str) -> CourtKind? {
  @courts.first_where(it => it.name == court)?.kind
}

// A player's first match of the day. After rain, a winner may be given a second.
pub fn Conditions.match_of(self, name: Str) -> Match? { @matches.first_where(it => it.has(name)) }

// Whom a player's credit takes her to face: today's opponent, or else all who could be next.
pub fn Conditions.opponents_of(self, name: Str) -> List<Name> {
  game = @match_of(name) else return @morning_draw.next_opponents(name)
  [game.opponent_of(name)]
}

pub fn Conditions.first_start(self, name: Str) -> Int? {
  @matches.filter(it => it.has(name)).map(it => it.start).min()
}

pub fn Conditions.match_between(self, a: Str, b: Str) -> Match? {
  @matches.first_where(it => it.is_between(a, b))
}

pub fn Conditions.has_result(self, game: Match) -> Bool {
  @draw.winner_of(game.first, game.second) is not none
}

// The same draws and order of play, with one player in another's place.
pub fn Conditions.with_replacement(self, leaving: Str, coming: Str) -> Conditions {
  Conditions {
    ..self,
    draw: @draw.with_replacement(leaving, coming),
    morning_draw: @morning_draw.with_replacement(leaving, coming),
    matches: @matches.map(it => it.with_replacement(leaving, coming)),
  }
}

pub fn Conditions.is_wet(self, slot: Slot) -> Bool {
  @closures.any(closure => closure.overlaps(slot))
}

pub fn Conditions.starts_wet(self, game: Match) -> Bool {
  @closures.any(it => it.court == game.court and it.span.from <= game.start < it.span.until)
}

// The time for which a court is closed, if it is now. Closures that are in force all overlap.
pub fn Conditions.wet_time(self, court: Str, now: Int) -> Span? {
  claim every closure in @closures {
    if closure.court == court and closure.span.until > now {
      result is some(wet) and wet.covers(closure.span)
    }
  }

  spans = @closures.filter(it => it.court == court and it.span.until > now).map(it => it.span)
  Span { from: try spans.map(it => it.from).min(), until: try spans.map(it => it.until).max() }
}

pub fn Conditions.has_match_in(self, slot: Slot) -> Bool {
  @matches.any(it => it.slot().overlaps(slot))
}

pub fn Conditions.slot_objection(self, slot: Slot) -> Objection? {
  is_open = @courts.any(court => court.name == slot.court and court.hours.covers(slot.span))
  if not is_open or slot.span.until <= slot.span.from { return :outside_hours }
  if @has_match_in(slot) { return :match_on_court }
  if @is_wet(slot) { :wet } else { none }
}

pub fn Conditions.is_in_time(self, name: Str, slot: Slot) -> Bool {
  @matches.all(it => not it.has(name) or slot.span.until + rest_before_match <= it.start)
}

fn Conditions.leaves_rest(self, name: Str, session: Session) -> Bool {
  @matches.all(
    it => not session.leads_to(name, it) or session.slot.span.until + rest_before_match <= it.start
  )
}

// The match that a second warm-up is for.
pub fn Conditions.delayed_match(self, owed: SecondWarmUp) -> Match? {
  @match_between(owed.name, owed.opponent)
}

pub fn Conditions.suits_second_warm_up(self, owed: SecondWarmUp, span: Span) -> Bool {
  @delayed_match(owed) is some(game) and is_second_warm_up_time(game.start, span)
}

pub fn is_second_warm_up_time(match_start: Int, span: Span) -> Bool {
  span.length() == half_hour and rest_before_match <= match_start - span.until <= stays_warm_for
}

// What's wrong with a session by itself, whatever else is on the sheet.
pub fn Conditions.objection(self, session: Session) -> Objection? {
  if not @leaves_rest(session.host, session) { return :too_near_match(session.host) }
  if session.guest is some(guest) {
    if guest == session.host { return :already_booked(guest) }
    if not @leaves_rest(guest, session) { return :too_near_match(guest) }
    if @draw.may_meet_next(session.host, guest) { return :opponents(session.host, guest) }
  }

  @slot_objection(session.slot)
}

// A stretch of time for which a court is kept. Matches whose times overlap share one.
pub data Spell { key span: Span, matches: List<Match> }

pub fn Conditions.spells_on(self, court: Str) -> List<Spell> {
  var spells = List<Spell>()
  for game in @matches.filter(it => it.court == court).sorted_by(it => it.start) {
    span = game.slot().span
    if spells.last() is some(last) and span.from < last.span.until {
      edit spell = spells[spells.size - 1]
      spell.span.until = max(spell.span.until, span.until)
      spell.matches.push(game)
    } else {
      spells.push(Spell { span, matches: [game] })
    }
  }

  spells
}

// The whole hours that the day sheet has to show.
pub fn Conditions.extent(self) -> Span {
  spans = @courts.map(court => court.hours) + @matches.map(game => game.slot().span)
  from = spans.map(span => span.from).min() else 0
  until = spans.map(span => span.until).max() else hour
  Span { from: from / hour * hour, until: until.ceil_div(hour) * hour }
}
