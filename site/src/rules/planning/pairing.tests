import ../requests/requests { Wish }
import ../testing/evenings { Evening }
import ../testing/fixtures { hit, pinned, small_conditions, span }

fn left(name: Str) -> Request { Request { name, is_left_handed: true } }
fn facing_left(name: Str) -> Request { Request { name, faces_left_hander: true } }
fn asking(name: Str, partner: Name) -> Request { Request { name, wish: Wish { partner } } }
fn paired(waiting: [Request]) -> Pairing { Pairing(waiting, small_conditions().draw, Map()) }

test "left-handers are passed along, so that nobody is left with only their own opponent" {
  seekers = ["Ada", "Cat", "Eve"]
  pairing = paired(seekers.map(it => facing_left(it)) + ["Bea", "Dee", "Fay"].map(it => left(it)))
  expect seekers.filter_map(name => pairing.partner_of(name)) == ["Dee", "Fay", "Bea"]
}

test "the only left-hander goes to whoever is first in the queue" {
  pairing = paired([asking("Gil", "Bea"), facing_left("Eve"), facing_left("Cat"), left("Bea")])
  expect pairing.partner_of("Bea") == "Eve" and pairing.is_free("Cat") and pairing.is_free("Gil")
}

test "two left-handers who each face one are given each other" {
  (bea, dee) = (
    Request { ..left("Bea"), faces_left_hander: true },
    Request { ..left("Dee"), faces_left_hander: true },
  )
  pairing = paired([bea, left("Fay"), dee, facing_left("Gil")])
  expect pairing.partner_of("Bea") == "Dee" and pairing.partner_of("Gil") == "Fay"
}

test "players who ask for each other are paired, unless they're opponents" {
  pairing = paired([
    asking("Gil", "Cat"), asking("Ada", "Bea"), asking("Bea", "Ada"), asking("Cat", "Eve"),
    asking("Eve", "Cat"),
  ])
  expect pairing.is_free("Ada") and pairing.partner_of("Cat") == "Eve"
}

test "nobody is dragged out of their hours by someone they didn't ask for" {
  ada = Request { name: "Ada", wish: Wish { partner: "Cat", hours: span("8-10") } }
  expect paired([ada, Request { name: "Cat", wish: Wish { hours: span("9:30-12") } }])
    .is_free("Cat")
  expect paired([ada, Request { name: "Cat" }]).partner_of("Cat") == "Ada"
}

test "a pinned pair that was rained off stays together" {
  lost = pinned(hit("Ada", "Eve", "Near", "9-10"))
  waiting = ["Ada", "Cat", "Eve"].map(name => Request { name })
  pairing = Pairing(waiting, small_conditions().draw, Map.of(lost.players(), name => (name, lost)))
  expect pairing.partner_of("Ada") == "Eve"
}

test "a player who needs a left-hander gets the one that she asked for by name" {
  ada = Request { ..asking("Ada", "Joy"), faces_left_hander: true }
  expect paired([left("Ivy"), left("Joy"), ada]).partner_of("Ada") == "Joy"
}

test "nobody is promised a stand-in while the partner she named is free and would do" (
  evening: Evening,
) {
  queue = evening.planned(0).queue()
  pairing = paired(queue)
  for place, player in queue {
    named = queue.first_where(it => it.name == player.wish.partner) else continue
    if not pairing.may_pair(player.name, named.name) or not hours_agree(player, named) { continue }

    // Someone who's ahead of her in the queue may have asked for her first.
    partner = queue.first_where(it => it.name == pairing.partner_of(player.name))
    if queue[..place].any(it => it == partner and it.wish.partner == player.name) { continue }

    // Left-handers are shared out before wishes that only one of the two has.
    is_needed = player.is_left_handed and partner?.needs_left_hander() == true
    needs_another = player.needs_left_hander() and not named.is_left_handed
    saves_one =
      player.needs_left_hander() and named.needs_left_hander() and not player.is_left_handed
    expect not pairing.is_free(named.name) or is_needed or needs_another or saves_one
  }
}
