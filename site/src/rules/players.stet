import json { Json }

// A player is known everywhere by their full name, which no two players of a tournament share.
pub type Name = Text

// The seed is only ever printed. Nothing that plans a day reads it.
pub data Player is Json { key name: Name, is_left_handed: Bool = false, seed: Int? = none }

pub fn is_left_handed(players: [Player], name: Str) -> Bool {
  players.any(player => player.name == name and player.is_left_handed)
}

// Who has this player's place once `coming` has replaced `leaving`.
pub fn replaced(name: Str, leaving: Str, coming: Str) -> Name {
  if name == leaving { coming } else { name }
}

// Everything after the first word, so that "Lotte van Dael" is "van Dael".
pub fn surname(name: Str) -> Text { name.cut(' ').1 else name }

// The surname, unless another player has it too.
pub fn short_name(players: [Player], name: Str) -> Text {
  short = surname(name)
  if players.count(player => surname(player.name) == short) > 1 { name } else { short }
}

test "sisters keep their first names" {
  players = ["Ana Ruiz", "Eva Ruiz", "Lotte van Dael", "Mo"].map(name => Player { name })
  shortened = players.map(player => short_name(players, player.name))
  expect shortened == ["Ana Ruiz", "Eva Ruiz", "van Dael", "Mo"]
}
