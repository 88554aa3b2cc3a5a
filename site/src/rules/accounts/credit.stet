// What a day earns or costs a player. Credit is worked out from the sheet as it stands, and not
// added up as things happen, so no amount of replanning can award anything twice.
import ../clock { Span, hour }
import ../players { Name }
import ../sessions { CourtKind }
import ../requests/requests { Request }

pub const dawn_ends = 8 * hour
pub const match_court_price = 4

pub table Hardship | credit: Int | label: Str {
  rained_off       | 5           | "Session lost to rain"
  unplaced         | 5           | "No court"
  dawn             | 3           | "Dawn slot"
  cut_short        | 3           | "Only half an hour"
  distant          | 2           | "Distant court"
  wrong_time       | 2           | "Outside the hours asked for"
  no_left_hander   | 2           | "No left-hander"
  wrong_partner    | 1           | "Not the partner asked for"
  no_match_court   | 1           | "No match court"
  alone            | 1           | "No hitting partner"
}

// Whatever the weights become, every hardship earns something.
claim every hardship: Hardship { hardship.credit > 0 }

// A session as one of its players sees it.
pub data Outing {
  span: Span,
  court: CourtKind?,
  partner: Name? = none,
  has_left_hander: Bool = false,
}

// What a session earns, with the house rules' figures written out again for the claims.
spec fn earned(request: Request, outing: Outing) -> Int {
  (wish, from, until) = (request.wish, outing.span.from, outing.span.until)
  has_chosen_partner = wish.partner is not none and outing.partner == wish.partner
  needs_left_hander =
    (request.faces_left_hander or wish.wants_left_hander) and not has_chosen_partner
  is_outside_hours = wish.hours is some(hours) and (from < hours.from or until > hours.until)
  misses_partner = wish.partner is not none and not has_chosen_partner
  owed(3, from < 8 * 60)
    + owed(3, until - from < if request.match_start is none { 60 } else { 30 })
    + owed(2, outing.court == :distant)
    + owed(2, is_outside_hours and not request.has_impossible_hours)
    + owed(2, needs_left_hander and not outing.has_left_hander)
    + owed(1, misses_partner and not request.has_impossible_partner)
    + owed(1, wish.wants_match_court and outing.court != :match_court)
    + owed(1, outing.partner is none)
}

spec fn owed(credit: Int, is_due: Bool) -> Int {
  if is_due { credit } else { 0 }
}

// The balance that a day should close with.
pub spec fn balance_due(
  opening: Int,
  request: Request?,
  outing: Outing?,
  was_rained_off: Bool,
) -> Int {
  (some(asked), some(got)) =
    (request, outing) else return opening + owed(5, was_rained_off or request is not none)
  price = owed(min(opening, 4), asked.wish.wants_match_court and got.court == :match_court)
  opening + owed(5, was_rained_off) + earned(asked, got) - price
}

pub fn hardships_of(request: Request, outing: Outing) -> List<Hardship> {
  claim result.sum(hardship => hardship.credit) == earned(request, outing)

  var counted = request
  if request.has_impossible_hours { counted.wish.hours = none }

  // A result may have freed that partner since the morning, and then the wish was met after all.
  if request.has_impossible_partner and outing.partner != request.wish.partner {
    counted.wish.partner = none
  }

  slot_hardships(counted, outing.span, outing.court)
    + partner_hardships(counted, outing.partner, outing.has_left_hander)
}

pub fn slot_hardships(request: Request, span: Span, court: CourtKind?) -> List<Hardship> {
  var found = List<Hardship>()
  if span.from < dawn_ends { found.push(:dawn) }
  if court == :distant { found.push(:distant) }
  if not request.wish.allows(span) { found.push(:wrong_time) }
  if request.wish.wants_match_court and court != :match_court { found.push(:no_match_court) }
  if span.length() < request.length() { found.push(:cut_short) }
  found
}

// Someone who got the partner they asked for has turned down the offer of a left-hander.
pub fn partner_hardships(request: Request, partner: Name?, is_left_handed: Bool) -> List<Hardship> {
  if partner is not none and partner == request.wish.partner { return [] }
  var found = List<Hardship>()
  if request.needs_left_hander() and not is_left_handed { found.push(:no_left_hander) }
  if request.wish.partner is not none { found.push(:wrong_partner) }
  if partner is none { found.push(:alone) }
  found
}

pub fn credit_for(hardships: [Hardship]) -> Int { hardships.sum(hardship => hardship.credit) }

// One day of a player's account.
pub data Statement { opening: Int, hardships: List<Hardship> = [], spent: Int = 0 }

pub fn Statement.change(self) -> Int { credit_for(@hardships) - @spent }

pub fn Statement.closing(self) -> Int { @opening + @change() }

pub fn statement(
  opening: Int,
  request: Request?,
  outing: Outing?,
  was_rained_off: Bool,
) -> Statement {
  claim opening + result.hardships.sum(hardship => hardship.credit) - result.spent
    == balance_due(opening, request, outing, was_rained_off)

  // A lost session is credited once, and not again as a day without a court.
  claim result.hardships.count(it => it == :rained_off) == if was_rained_off { 1 } else { 0 }
  claim result.hardships.has(:unplaced)
    == (request is not none and outing is none and not was_rained_off)

  // Nobody goes into debt, or loses credit except for a match court that they asked for and got.
  claim result.opening == opening and (opening < 0 or result.closing() >= 0)
  claim if result.closing() < opening {
    request is some(asked)
      and asked.wish.wants_match_court
      and outing is some(got)
      and got.court == :match_court
  }

  lost: List<Hardship> = if was_rained_off { [:rained_off] } else { [] }
  wanted = request else return Statement { opening, hardships: lost }
  given = outing
    else return Statement { opening, hardships: if was_rained_off { lost } else { [:unplaced] } }
  has_bought = wanted.wish.wants_match_court and given.court == :match_court
  spent = if has_bought { min(opening, match_court_price) } else { 0 }
  Statement { opening, hardships: lost + hardships_of(wanted, given), spent }
}
