// The draw laid out round by round, as it's printed.
import ../players { Name }
import ./draw { Draw, meeting_round }

pub type Side = player(Name) | undecided | bye
pub data Tie { upper: Side, lower: Side }
pub data Stage { key title: Text, ties: List<Tie> }

pub fn stages(draw: Draw) -> List<Stage> {
  rounds = meeting_round(0, draw.entrants.map(entrant => entrant.line).max() else 0)
  List.filled_by(rounds, index => {
    round = index + 1
    ties = List.filled_by(1 << (rounds - round), i => Tie {
      upper: side(draw, round, 2 * i),
      lower: side(draw, round, 2 * i + 1),
    })

    Stage { title: title(round, ties.size), ties }
  })
}

// Who came through one block of lines to reach a round.
fn side(draw: Draw, round: Int, block: Int) -> Side {
  survivors = draw.entrants.filter(
    it => (Int(it.line) >> (round - 1)) == block and (it.lost_in else round) >= round
  )
  match survivors {
    [] => :bye
    [only] => :player(only.name)
    else => :undecided
  }
}

fn title(round: Int, ties: Int) -> Text {
  match ties {
    1 => "Final"
    2 => "Semifinals"
    4 => "Quarterfinals"
    else => "Round {round}"
  }
}

test "byes and winners move along the bracket" {
  var draw = Draw.of(["Ada", none, "Bea", "Cat"])
  semifinals = [
    Tie { upper: :player("Ada"), lower: :bye },
    Tie { upper: :player("Bea"), lower: :player("Cat") },
  ]
  expect stages(draw)[1].ties == [Tie { upper: :player("Ada"), lower: :undecided }]
  draw.record("Cat", "Bea")
  draw.record("Cat", "Ada")
  expect stages(draw)[0].ties == semifinals
  expect stages(draw)[1]
    == Stage { title: "Final", ties: [Tie { upper: :player("Ada"), lower: :player("Cat") }] }
}
