// How much a player would mind a slot, which is what she picks by. It differs from what the slot
// earns only at dawn, so the planner's rules for dawn are here.
import ../clock { Span }
import ../sessions { CourtKind }
import ../accounts/credit { dawn_ends, slot_hardships }
import ../requests/requests { Request }

// Dawn is the last choice, unless she asked for it. She `goes_along` if she's promised to a partner
// who did, and then doesn't mind a dawn that her own hours allow.
pub fn dislike(player: Request, span: Span, court: CourtKind?, goes_along: Bool = false) -> Int {
  minds_dawn = not ((player.wants_dawn or goes_along) and player.wish.allows(span))
  slot_hardships(player, span, court)
    .sum(it => if it != :dawn or minds_dawn { it.credit } else { 0 })
}

// Whether this slot would take a player from the dawn that she asked for.
pub fn loses_dawn(player: Request, span: Span) -> Bool {
  player.wants_dawn and not is_chosen_dawn(player, span)
}

// Whether this slot would take a partner to a dawn that only the picker asked for.
pub fn is_dragged_to_dawn(partner: Request, picker: Request, span: Span) -> Bool {
  is_chosen_dawn(picker, span) and not partner.wants_dawn
}

fn is_chosen_dawn(player: Request, span: Span) -> Bool {
  player.wants_dawn and span.from < dawn_ends and player.wish.allows(span)
}
