fn with_a_bye() -> Draw {
  Draw.of(["Ada", none, "Bea", "Cat", "Dee", "Eve", "Fay", "Gil"])
}

test "a player with a bye could face either player in the next match" {
  draw = with_a_bye()
  expect draw.next_opponents("Ada") == ["Bea", "Cat"]
  expect draw.next_opponents("Bea") == ["Cat"]
  expect draw.may_meet_next("Bea", "Ada") and not draw.may_meet_next("Dee", "Fay")
  expect draw.due_matches() == [("Bea", "Cat"), ("Dee", "Eve"), ("Fay", "Gil")]
}

test "a result moves the winner on, and leaves the loser with no opponent" {
  var draw = with_a_bye()
  draw.record("Cat", "Bea")
  expect draw.is_due("Ada", "Cat") and draw.winner_of("Bea", "Cat") == "Cat"
  expect draw.next_opponents("Bea").is_empty() and draw.winner_of("Ada", "Cat") is none
}

test "a match that isn't due has no result" {
  var draw = with_a_bye()
  draw.record("Ada", "Bea")
  draw.record("Dee", "Nobody")
  expect draw == with_a_bye()
}

test "a result can be taken back until its winner has played again" {
  var draw = with_a_bye()
  draw.record("Cat", "Bea")
  draw.record("Dee", "Eve")
  (winner, loser) = each(("Ada", "Cat"), ("Cat", "Ada"))
  draw.record(winner, loser)
  expect not draw.can_take_back("Bea") and draw.can_take_back("Eve")
  for name in [loser, "Bea", "Eve"] { draw.take_back(name) }
  expect draw == with_a_bye()
}

test "the matches that are due are those of a bracket played round by round" (upsets: u16) {
  var standing: List<Name> = List.filled_by(16, line => "Player {line}")
  var draw = Draw.of(standing.map(name => some(name))), coins = upsets
  while standing.size > 1 {
    pairs = List.filled_by(standing.size / 2, i => (standing[2 * i], standing[2 * i + 1]))
    expect draw.due_matches() == pairs
    standing = []
    for (upper, lower) in pairs {
      (winner, loser) = if coins % 2 == 0 { (upper, lower) } else { (lower, upper) }
      coins /= 2
      expect draw.next_opponents(winner) == [loser]
      draw.record(winner, loser)
      standing.push(winner)
    }
  }
}
