// Settles who is promised to whom before any court is handed out. Without this, the first players
// in the queue would walk off with the left-handers and partners that later ones need.
import ../clock { Span, end_of_day }
import ../conditions { rest_before_match }
import ../players { Name }
import ../sessions { Session }
import ../draw/draw { Draw }
import ../requests/requests { Request }

pub type Pairing {
  opponents: Map<Name, List<Name>>,
  // Each promise is here twice, once under each name.
  promises: Map<Name, Name> = Map(),
}

// A pinned pair that was rained off stays together. Then come players who asked for each other,
// those who face a left-hander, those who only asked for one, and last those who asked for someone
// who didn't ask for them.
pub fn Pairing.new(waiting: [Request], draw: Draw, washouts: Map<Name, Session>) -> Pairing {
  var pairing = Pairing {
    opponents: Map.of(waiting, it => (it.name, draw.next_opponents(it.name))),
  }

  pairing.promise_where(waiting, (a, b) => were_pinned(washouts, a.name, b.name))
  pairing.promise_where(waiting, (a, b) => a.wish.partner == b.name and b.wish.partner == a.name)
  pairing.promise_left_handers(waiting, it => it.faces_left_hander)
  pairing.promise_left_handers(waiting, it => it.wish.wants_left_hander)
  pairing.promise_where(waiting, (a, b) => a.wish.partner == b.name and hours_agree(a, b))
  pairing
}

pub fn were_pinned(washouts: Map<Name, Session>, a: Str, b: Str) -> Bool {
  washouts.get(a) is some(lost) and lost.is_pinned and lost.has(b)
}

pub fn Pairing.partner_of(self, name: Str) -> Name? { @promises.get(name) }

pub fn Pairing.is_free(self, name: Str) -> Bool { not @promises.has(name) }

pub fn Pairing.may_pair(self, a: Str, b: Str) -> Bool {
  a != b and not @may_face(a, b) and not @may_face(b, a)
}

fn Pairing.may_face(self, a: Str, b: Str) -> Bool {
  @opponents.get(a) is some(next) and next.has(b)
}

pub fn Pairing.release(edit self, name: Str) {
  if @promises.swap_remove(name) is some(partner) { _ = @promises.swap_remove(partner) }
}

fn Pairing.promise(edit self, a: Str, b: Str) {
  @release(a)
  @release(b)
  @promises[a] = b
  @promises[b] = a
}

fn Pairing.promise_where(edit self, waiting: [Request], suits: fn(Request, Request) -> Bool) {
  for a in waiting {
    for b in waiting {
      if suits(a, b) and @is_free(a.name) and @is_free(b.name) and @may_pair(a.name, b.name) {
        @promise(a.name, b.name)
      }
    }
  }
}

fn Pairing.promise_left_handers(edit self, waiting: [Request], is_seeker: fn(Request) -> Bool) {
  unpromised = waiting.filter(request => @is_free(request.name))
  for request in unpromised {
    if is_seeker(request) and @is_free(request.name) {
      var asked = Set<Name>()
      _ = @find_left_hander(request, unpromised, edit asked)
    }
  }
}

// This is a search for an augmenting path. If every left-hander who would do is taken, it takes one
// from a player who can be found another.
fn Pairing.find_left_hander(
  edit self,
  seeker: Request,
  pool: [Request],
  edit asked: Set<Name>,
) -> Bool {
  asked.add(seeker.name)
  candidates = pool
    .filter(it => it.is_left_handed and @may_pair(seeker.name, it.name))
    .sorted_by(it => (not @is_free(it.name), misfit(seeker, it)))

  for candidate in candidates {
    if asked.has(candidate.name) { continue }
    asked.add(candidate.name)
    holder = pool.first_where(it => @promises.get(candidate.name) == it.name)
    @promise(seeker.name, candidate.name)
    displaced = holder else return true

    // A left-hander who is with another left-hander may have needed one too, so they stay.
    if not displaced.is_left_handed and @find_left_hander(displaced, pool, edit asked) {
      return true
    }

    @promise(displaced.name, candidate.name)
  }

  false
}

// The ways in which a left-hander may not suit, with the worst first.
fn misfit(seeker: Request, left_hander: Request) -> (Bool, Bool, Bool, Bool) {
  wastes_a_left_hander = left_hander.needs_left_hander() != seeker.is_left_handed
  (
    wastes_a_left_hander,
    not hours_agree(seeker, left_hander),
    seeker.wish.partner != left_hander.name,
    seeker.length() != left_hander.length(),
  )
}

pub fn hours_agree(a: Request, b: Request) -> Bool {
  (of_a, of_b) = (free_hours(a), free_hours(b))
  min(of_a.until, of_b.until) - max(of_a.from, of_b.from) >= max(a.length(), b.length())
}

fn free_hours(request: Request) -> Span {
  hours = request.wish.hours else Span { from: 0, until: end_of_day }
  start = request.match_start else return hours
  Span { from: hours.from, until: min(hours.until, start - rest_before_match) }
}
