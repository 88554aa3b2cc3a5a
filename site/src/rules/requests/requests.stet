// What players ask for, and the order in which they're served.
import json { Json }
import ../clock { Span, half_hour, hour }
import ../players { Name }

pub data Wish is Json {
  hours: Span? = none,
  partner: Name? = none,
  wants_match_court: Bool = false,
  wants_left_hander: Bool = false,
  is_resting: Bool = false,
}

// All that the planner is told about a player. It has no seed, and no line in the draw, from which
// a seed could be guessed.
pub data Request {
  key name: Name,
  wish: Wish = Wish {},
  credit: Int = 0,
  is_left_handed: Bool = false,
  faces_left_hander: Bool = false,
  match_start: Int? = none,
  // Her hours hold a session at dawn, and none later.
  wants_dawn: Bool = false,
  // A wish that can't be met is planned for like any other, but earns nothing.
  has_impossible_hours: Bool = false,
  has_impossible_partner: Bool = false,
  is_second_warm_up: Bool = false,
}

// Her wishes don't apply to a second warm-up.
pub fn Request.for_second_warm_up(self, match_start: Int?) -> Request {
  Request { ..self, wish: Wish {}, match_start, wants_dawn: false, is_second_warm_up: true }
}

pub fn Request.is_warm_up(self) -> Bool { @match_start is not none }

pub fn Request.length(self) -> Int { session_length(@is_warm_up()) }

pub fn session_length(is_warm_up: Bool) -> Int {
  if is_warm_up { half_hour } else { hour }
}

pub fn Request.needs_left_hander(self) -> Bool { @faces_left_hander or @wish.wants_left_hander }

pub fn Wish.allows(self, span: Span) -> Bool {
  if @hours is some(hours) { hours.covers(span) } else { true }
}

// The most credit comes first, and ties go by lot.
pub fn in_queue_order(requests: [Request], day: Int) -> List<Request> {
  claim is_permutation(result, requests)
  claim every i in 1..result.size { result[i - 1].credit >= result[i].credit }

  requests.sorted_by(request => (-request.credit, lot(request.name, day), request.name[..]))
}

// A hash of the day and the name, so the lot changes daily, and replanning can't roll it again.
fn lot(name: Str, day: Int) -> u32 {
  var hash = u32.wrap(day) *% 0x9e37_79b9
  for byte in name.bytes {
    hash = (hash ^ u32(byte)) *% 0x85eb_ca6b
    hash ^= hash >> 15
  }

  hash
}

test "the order that requests arrive in makes no difference" (credits: List<Bool>, day: u8) {
  requests = List.filled_by(credits.size, i => Request {
    name: "P{i}",
    credit: if credits[i] { 3 } else { 0 },
  })

  expect in_queue_order(requests, day) == in_queue_order(requests.reversed(), day)
}

test "the lot favors nobody for long" {
  requests = ["Ada", "Bea", "Cat", "Dee"].map(name => Request { name })
  firsts = List.filled_by(400, day => in_queue_order(requests, day)[0].name)
  for request in requests {
    expect 75 <= firsts.count(name => name == request.name) <= 125
  }
}
