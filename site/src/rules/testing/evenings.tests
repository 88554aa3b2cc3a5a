// Evenings with every kind of wish mixed in, for the tests to generate.
import ../clock { Span }
import ../day { Day, Entry }
import ../sessions { Match }
import ../requests/requests { Wish }
import ./fixtures { court, day_on, names }
import ./ranges { When, Who }

pub type Credit = Int where 0 <= it < 12

pub data Profile {
  credit: Credit,
  is_left_handed: Bool,
  is_happy_anywhere: Bool,
  wants_left_hander: Bool,
  partner: Who?,
  from: When?,
}

pub data Evening { players: [Profile; 10], matches: [When?; 4], last_on_center: When }

fn after_eight(when: Int) -> Int { 480 + 30 * when }

pub fn Evening.planned(self, practice_courts: Int) -> Day {
  var center = court("Center", :match_court, "8-9")
  center.hours.until += 30 * (@last_on_center % 5)
  var day =
    day_on([center] + List.filled_by(practice_courts, i => court("Court {i}", :nearby, "8-12")))
  var entries = List<Entry>()
  for i, player in @players {
    day.opening_credit[names[i]] = player.credit
    day.players[i].is_left_handed = player.is_left_handed
    entries.push(:wish(names[i], Wish {
      hours: player.from.map(when => Span {
        from: after_eight(when),
        until: after_eight(when) + 120,
      }),
      partner: player.partner.map(who => names[(i + 1 + who % 9) % 10]),
      wants_match_court: not player.is_happy_anywhere,
      wants_left_hander: player.wants_left_hander,
    }))
  }

  for i, when in @matches {
    start = after_eight(when else continue) + 30
    entries.push(:listing(Match {
      first: names[2 * i],
      second: names[2 * i + 1],
      court: "Arena",
      start,
    }))
  }

  day.enter(entries)
  day
}
