// A knockout draw. It stores only each player's line and the round that they lost in. Who plays
// whom follows from that: your next opponent is the nearest player in the bracket who is still in.
import json { Json }
import ./players { Name }

// Lines count from 0 and rounds from 1. A line that nobody is on is a bye.
pub data Entrant is Json { name: Name, line: u8, lost_in: Int? = none }
pub data Draw is Json { entrants: List<Entrant> = [] }

// Two lines meet in the round given by the highest bit in which they differ.
pub fn meeting_round(a: u8, b: u8) -> Int { 8 - Int((a ^ b).leading_zeros()) }

pub fn Draw.entrant(self, name: Str) -> Entrant? {
  @entrants.first_where(entrant => entrant.name == name)
}

// Everyone whom this player could face next. There are several while a result is awaited.
pub fn Draw.next_opponents(self, name: Str) -> List<Name> {
  player = @entrant(name) else return []
  if player.lost_in is not none { return [] }
  others = @entrants.filter(other => other.lost_in is none and other.name != name)
  round = others.map(other => meeting_round(player.line, other.line)).min() else return []
  others.filter(other => meeting_round(player.line, other.line) == round).map(other => other.name)
}

// Whether either of the two could be the other's next opponent.
pub fn Draw.may_meet_next(self, a: Str, b: Str) -> Bool {
  @next_opponents(a).has(b) or @next_opponents(b).has(a)
}

// Whether the two are due to play, with no other result to wait for.
pub fn Draw.is_due(self, a: Str, b: Str) -> Bool {
  @next_opponents(a) == [b] and @next_opponents(b) == [a]
}

// The matches that could be played now, from the top of the draw down.
pub fn Draw.due_matches(self) -> List<(Name, Name)> {
  still_in = @entrants.filter(entrant => entrant.lost_in is none).sorted_by(entrant => entrant.line)
  var due = List<(Name, Name)>()
  for i in 1..still_in.size {
    (upper, lower) = (still_in[i - 1].name, still_in[i].name)
    if @is_due(upper, lower) { due.push((upper, lower)) }
  }

  due
}

// Does nothing unless the two are due to play.
pub fn Draw.record(edit self, winner: Str, loser: Str) {
  if @is_due(winner, loser) { @set_loss(loser, @round_between(winner, loser)) }
}

pub fn Draw.round_between(self, a: Str, b: Str) -> Int? {
  meeting_round((try @entrant(a)).line, (try @entrant(b)).line)
}

// Who won the match between two players who were due to meet, if it has been played.
pub fn Draw.winner_of(self, a: Str, b: Str) -> Name? {
  round = try @round_between(a, b)
  if (try @entrant(a)).lost_in == round { return b }
  if (try @entrant(b)).lost_in == round { a } else { none }
}

// A result can be taken back until its winner has played again.
pub fn Draw.can_take_back(self, loser: Str) -> Bool {
  beaten = @entrant(loser) else return false
  round = beaten.lost_in else return false
  not @entrants.any(other => {
    other.lost_in is some(later)
      and later > round
      and meeting_round(beaten.line, other.line) <= later
  })
}

pub fn Draw.take_back(edit self, loser: Str) {
  if @can_take_back(loser) { @set_loss(loser, none) }
}

fn Draw.set_loss(edit self, name: Str, round: Int?) {
  for edit entrant in @entrants {
    if entrant.name == name { entrant.lost_in = round }
  }
}

// Makes a draw from its lines, top to bottom, with none for a bye.
pub fn Draw.of(lines: [Name?]) -> Draw {
  require lines.size <= 256

  var entrants = List<Entrant>()
  for line, holder in lines {
    if holder is some(name) { entrants.push(Entrant { name, line: u8(line) }) }
  }

  Draw { entrants }
}
