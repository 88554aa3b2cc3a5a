import ../testing/fixtures { at, court, game, small_day }
import ../testing/ranges { Few }

const club = Setup {
  title: "Club Cup",
  draw: "Ada  Ash, 1\nBye\n\nBea Bly\tL\nCat Coe",
  others: "Dee Dunn, left",
  courts: "Lawn, match, 9–11\nPark, distant, 7am-2pm",
}

fn problem(setup: Setup) -> Text {
  read_week(setup).title catch unreadable { unreadable.why }
}

test "a tournament is read with its byes, hands, seeds and courts" {
  day = read_week(club).today
  expect day.players[0] == Player { name: "Ada Ash", seed: 1 }
  expect day.players.map(player => player.is_left_handed) == [false, true, false, true]
  expect day.schedule.conditions.draw.due_matches() == [("Bea Bly", "Cat Coe")]
  expect day.schedule.conditions.courts
    == [court("Lawn", :match_court, "9-11"), court("Park", :distant, "7-14")]
}

test "each mistake is named" {
  expect problem(Setup { ..club, title: " " }) == "Give the tournament a name."
  expect problem(Setup { ..club, draw: "A\nB\nC" }).starts_with("The draw has 3 lines.")
  expect problem(Setup { ..club, others: "cat coe" }) == "cat coe is listed twice."
  expect problem(Setup { ..club, others: "Dunn, Dee" }).starts_with("In “Dunn, Dee”")
  expect problem(Setup { ..club, courts: "Lawn, 9-11" }).starts_with("Write “Lawn, 9-11” like")
  expect problem(Setup { ..club, courts: "" }) == "List at least one court."
}

test "the week ends on Sunday" {
  var week = read_week(club)
  for _ in 0..9 { week.close_day() }
  expect week.past.size == 6 and week.today.number == 6 and week.day(2).number == 2
}

test "a court can't be renamed from under a match or the rain" {
  var day = small_day()
  day.enter([:listing(game("Ada", "Bea", "9"))])
  day.close_courts(["Far"], at("12"))
  text = courts_text(day.schedule.conditions.courts)
  expect change_courts(edit day, text.replace("Center", "Centre")) fails Unreadable {
    why: "Center has a match today, so it has to stay in the list.",
  }

  expect change_courts(edit day, text.replace("Far", "Park")) fails Unreadable {
    why: "Far is closed for rain, so it has to stay in the list until it reopens.",
  }

  day.schedule.advance(at("12"))
  expect change_courts(edit day, text.replace("Far", "Park")) succeeds
}

data DrawLine { is_bye: Bool, spelling: Few, is_comma: Bool, columns: [Few?; 3] }

test "a draw has just its players, each on her line, whatever columns follow a name or a bye" (
  lines: [DrawLine; 8],
) {
  var written = List<Text>(), meant = List<Name?>()
  for i, line in lines {
    name = ["Ada Bye{i}", "Bye Ash{i}", "Byers{i}", "Eve Elm{i}"][line.spelling]
    var cells: List<Text> = [
      if line.is_bye { ["Bye", "BYE", "bye", " Bye "][line.spelling] } else { name },
    ]
    for column in line.columns { cells.push(["", " ", "L", "7"][column else continue]) }
    written.push(cells.join(if line.is_comma { "," } else { "\t" }))
    meant.push(if line.is_bye { none } else { name })
  }

  day = read_week(Setup { ..club, draw: written.join("\n"), others: "" }).today
  expect day.schedule.conditions.draw == Draw.of(meant)
  expect day.names() == meant.filter_map(it => it)
}
