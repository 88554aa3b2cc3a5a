fn with_a_bye() -> Draw {
  Draw.of(["Ada", none, "Bea", "Cat", "Dee", "Eve", "Fay", "Gil"])
}

test "a player with a bye could face either player in the next match" {
  draw = with_a_bye()
  expect draw.next_opponents("Ada") == ["Bea", "Cat"]
  expect draw.next_opponents("Bea") == ["Cat"]
  expect draw.may_meet_next("Bea", "Ada") and not draw.may_meet_next("Dee", "Fay")
  expect draw.due_matches() == [("Bea", "Cat"), ("Dee", "Eve"), ("Fay", "Gil")]
}

test "a result moves the winner on, and leaves the loser with no opponent" {
  var draw = with_a_bye()
  draw.record("Cat", "Bea")
  expect draw.is_due("Ada", "Cat") and draw.winner_of("Bea", "Cat") == "Cat"
  expect draw.next_opponents("Bea").is_empty() and draw.winner_of("Ada", "Cat") is none
}

test "a match that isn't due has no result" {
  var draw = with_a_bye()
  draw.record("Ada", "Bea")
  draw.record("Dee", "Nobody")
  expect draw == with_a_bye()
}

test "a result can be taken back until its winner has played again" {
  var draw = with_a_bye()
  draw.record("Cat", "Bea")
  draw.record("Dee", "Eve")
  (winner, loser) = each(("Ada", "Cat"), ("Cat", "Ada"))
  draw.record(winner, loser)
  expect not draw.can_take_back("Bea") and draw.can_take_back("Eve")
  for name in [loser, "Bea", "Eve"] { draw.take_back(name) }
  expect draw == with_a_bye()
}

test "a newcomer takes one line, with its bye or its opponent, and no result changes" {
  var draw = with_a_bye()
  draw.record("Dee", "Eve")
  var expected = Draw.of(["Ivy", none, "Bea", "Joy", "Dee", "Eve", "Fay", "Gil"])
  expected.record("Dee", "Eve")
  expect draw.with_replacement("Ada", "Ivy").with_replacement("Cat", "Joy") == expected
}

test "the matches that are due are those of a bracket played round by round" (upsets: u16) {
  var standing: List<Name> = List.filled_by(16, line => "Player {line}")
  var draw = Draw.of(standing.map(name => some(name))), coins = upsets
  while standing.size > 1 {
    pairs = List.filled_by(standing.size / 2, i => (standing[2 * i], standing[2 * i + 1]))
    expect draw.due_matches() == pairs
    standing = []
    for (upper, lower) in pairs {
      (winner, loser) = if coins % 2 == 0 { (upper, lower) } else { (lower, upper) }
      coins /= 2
      expect draw.next_opponents(winner) == [loser]
      draw.record(winner, loser)
      standing.push(winner)
    }
  }
}

// The draw as it's filled in on paper. Box 1 is the champion's, box n is fed by boxes 2n and 2n +
// 1, and the eight lines are boxes 8 to 15.
type Paper { boxes: List<Name?> }

fn Paper.contenders(self, box: Int) -> List<Name> {
  if @boxes[box] is some(name) { return [name] }
  if box >= 8 { [] } else { @contenders(2 * box) + @contenders(2 * box + 1) }
}

// The box that a player's next match is for, and who could come to it from the other side.
fn Paper.next_match(self, name: Str) -> (Int, List<Name>)? {
  var box = try @boxes.find_where(it => it == name)
  while box > 1 and @boxes[box / 2] is none {
    others = @contenders(box ^ 1)
    box /= 2
    if not others.is_empty() { return (box, others) }
  }

  none
}

fn Paper.opponents(self, name: Str) -> List<Name> { @next_match(name).map(it => it.1) else [] }

type Line = Int where 0 <= it < 8
type News = won(Line) | taken_back

test "next opponents and winners are those on paper, with any byes and results in any order" (
  byes: [Line?; 4],
  news: List<News>,
) {
  names = List.filled_by(8, line => "Player {line}")
  lines = List.filled_by(8, line => if byes.has(Line(line)) { none } else { some(names[line]) })
  var draw = Draw.of(lines), paper = Paper { boxes: List<Name?>.filled(8, none) + lines }
  var results = List<(Int, Name)>()
  for item in news {
    match item {
      :won(line) => if paper.next_match(names[line]) is some((box, others)) {
        draw.record(names[line], others[0])
        if others.size == 1 and paper.opponents(others[0]) == [names[line]] {
          paper.boxes[box] = names[line]
          results.push((box, others[0]))
        }
      }
      :taken_back => if results.pop() is some((box, loser)) {
        draw.take_back(loser)
        paper.boxes[box] = none
      }
    }

    for name in names {
      expect draw.next_opponents(name) == paper.opponents(name)
      if not results.any(it => it.1 == name) {
        expect draw.has_won(name) == paper.boxes[..8].has(name)
      }
    }
  }
}
