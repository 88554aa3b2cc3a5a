// Who gets the left-handers, on generated evenings with courts to spare. The checks read only the
// finished sheet, as a coach would.
import ./day { Day }
import ./evenings { Evening }
import ./requests { Request }

fn partner_of(day: Day, player: Request) -> Request? {
  day.request_of(try day.schedule.session_of(player.name)?.partner_of(player.name))
}

fn is_with_own_choice(day: Day, player: Request) -> Bool {
  partner = partner_of(day, player) else return false
  player.wish.partner == partner.name and partner.wish.partner == player.name
}

// The left-handers on the sheet with whom this player is allowed to hit.
fn on_offer(day: Day, player: Request) -> List<Request> {
  day.queue().filter(it => {
    it.is_left_handed
      and it.name != player.name
      and day.schedule.is_placed(it.name)
      and not day.schedule.conditions.draw.may_meet_next(it.name, player.name)
  })
}

test "a player who faces a left-hander goes without one only if none can be spared" (
  evening: Evening,
) {
  day = evening.planned(10)
  for player in day.queue().filter(it => it.faces_left_hander and day.schedule.is_placed(it.name)) {
    if partner_of(day, player)?.is_left_handed == true or is_with_own_choice(day, player) {
      continue
    }

    // She may be a left-hander herself, who is needed where she is.
    if player.is_left_handed and partner_of(day, player)?.faces_left_hander == true { continue }

    for left_hander in on_offer(day, player).filter(it => not is_with_own_choice(day, it)) {
      expect partner_of(day, left_hander) is some(holder)
        and (holder.faces_left_hander or (holder.is_left_handed and left_hander.faces_left_hander))
    }
  }
}
