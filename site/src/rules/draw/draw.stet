// A knockout draw. It stores only each player's line and the round that they lost in. Who plays
// whom follows from that: your next opponent is the nearest player in the bracket who is still in.
import json { Json }
import ../players { Name, replaced }

// Lines count from 0 and rounds from 1. A line that nobody is on is a bye.
pub data Entrant is Json { name: Name, line: u8, lost_in: Int? = none }
pub data Draw is Json { entrants: List<Entrant> = [] }

// Two lines meet in the round given by the highest bit in which they differ.
pub fn meeting_round(a: u8, b: u8) -> Int {
  claim 0 <= result <= 8
  claim every round in 0..=8 { share_section(a, b, round) == (round >= result) }

  8 - Int((a ^ b).leading_zeros())
}

// A match in round 1 is fed by a section of 2 lines, one in round 2 by a section of 4, and so on.
pub spec fn share_section(a: u8, b: u8, round: Int) -> Bool {
  0 <= round <= 8 and (u16(a) >> round) == (u16(b) >> round)
}

// Every section that has both `own` and `other` in it has `line` too.
pub spec fn is_as_near(own: u8, line: u8, other: u8) -> Bool {
  opaque

  claim result == (meeting_round(own, line) <= meeting_round(own, other))

  every round in 0..=8 {
    if share_section(own, other, round) { share_section(own, line, round) }
  }
}

// What the claims mean by a next opponent: both are still in, and so is nobody nearer to `a`.
pub spec fn Draw.could_play_next(self, a: Entrant, b: Entrant) -> Bool {
  a.lost_in is none and b.lost_in is none and a.name != b.name and every other in @entrants {
    if other.lost_in is none and other.name != a.name { is_as_near(a.line, b.line, other.line) }
  }
}

pub fn Draw.entrant(self, name: Str) -> Entrant? {
  claim (result is none) == @entrants.all(it => it.name != name)
  claim if result is some(found) { found.name == name and @entrants.has(found) }

  @entrants.first_where(entrant => entrant.name == name)
}

// Everyone whom this player could face next. There are several while a result is awaited.
pub fn Draw.next_opponents(self, name: Str) -> List<Name> {
  claim every opponent: Name {
    result.has(opponent)
      == (@entrant(name) is some(own)
        and any other in @entrants { other.name == opponent and @could_play_next(own, other) })
  }

  player = @entrant(name) else return []
  if player.lost_in is not none { return [] }
  others = @entrants.filter(other => other.lost_in is none and other.name != name)
  round = others.map(other => meeting_round(player.line, other.line)).min() else return []
  others.filter(other => meeting_round(player.line, other.line) == round).map(other => other.name)
}

// Whether either of the two could be the other's next opponent.
pub fn Draw.may_meet_next(self, a: Str, b: Str) -> Bool {
  @next_opponents(a).has(b) or @next_opponents(b).has(a)
}

// Whether the two are due to play, with no other result to wait for.
pub fn Draw.is_due(self, a: Str, b: Str) -> Bool {
  @next_opponents(a) == [b] and @next_opponents(b) == [a]
}

// The matches that could be played now, from the top of the draw down.
pub fn Draw.due_matches(self) -> List<(Name, Name)> {
  still_in = @entrants.filter(entrant => entrant.lost_in is none).sorted_by(entrant => entrant.line)
  var due = List<(Name, Name)>()
  for i in 1..still_in.size {
    (upper, lower) = (still_in[i - 1].name, still_in[i].name)
    if @is_due(upper, lower) { due.push((upper, lower)) }
  }

  due
}

// Does nothing unless the two are due to play.
pub fn Draw.record(edit self, winner: Str, loser: Str) {
  // The loser is out, and nobody else's standing changes.
  claim @entrants.size == old @entrants.size
  claim every i in 0..@entrants.size {
    (was, entrant) = ((old @entrants)[i], @entrants[i])
    if was.name == loser and (old self).is_due(winner, loser) {
      entrant.name == was.name and entrant.line == was.line and entrant.lost_in is not none
    } else {
      entrant == was
    }
  }

  if @is_due(winner, loser) { @set_loss(loser, @round_between(winner, loser)) }
}

pub fn Draw.round_between(self, a: Str, b: Str) -> Int? {
  meeting_round((try @entrant(a)).line, (try @entrant(b)).line)
}

// Who won the match between two players who were due to meet, if it has been played.
pub fn Draw.winner_of(self, a: Str, b: Str) -> Name? {
  round = try @round_between(a, b)
  if (try @entrant(a)).lost_in == round { return b }
  if (try @entrant(b)).lost_in == round { a } else { none }
}

// Whether a player who is still in has beaten anyone. A bye isn't a win.
pub fn Draw.has_won(self, name: Str) -> Bool {
  @entrants.any(other => other.name != name and @winner_of(name, other.name) == name)
}

// The same draw, with one player on another's line.
pub fn Draw.with_replacement(self, leaving: Str, coming: Str) -> Draw {
  Draw { entrants: @entrants.map(it => Entrant { ..it, name: replaced(it.name, leaving, coming) }) }
}

// A result can be taken back until its winner has played again.
pub fn Draw.can_take_back(self, loser: Str) -> Bool {
  beaten = @entrant(loser) else return false
  round = beaten.lost_in else return false
  not @entrants.any(other => {
    other.lost_in is some(later)
      and later > round
      and meeting_round(beaten.line, other.line) <= later
  })
}

pub fn Draw.take_back(edit self, loser: Str) {
  claim @entrants.size == old @entrants.size
  claim every i in 0..@entrants.size {
    was = (old @entrants)[i]
    is_back = was.name == loser and (old self).can_take_back(loser)
    @entrants[i] == if is_back { Entrant { ..was, lost_in: none } } else { was }
  }

  if @can_take_back(loser) { @set_loss(loser, none) }
}

fn Draw.set_loss(edit self, name: Str, round: Int?) {
  for edit entrant in @entrants {
    if entrant.name == name { entrant.lost_in = round }
  }
}

// Makes a draw from its lines, top to bottom, with none for a bye.
pub fn Draw.of(lines: [Name?]) -> Draw {
  require lines.size <= 256

  // Everyone starts on their own line, and nobody else is in the draw.
  claim every line in 0..lines.size {
    if lines[line] is some(name) { result.entrants.has(Entrant { name, line: u8(line) }) }
  }

  claim every it in result.entrants {
    it.line < lines.size and lines[it.line] == it.name and it.lost_in is none
  }

  var entrants = List<Entrant>()
  for line, holder in lines {
    if holder is some(name) { entrants.push(Entrant { name, line: u8(line) }) }
  }

  Draw { entrants }
}
