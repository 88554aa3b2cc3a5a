// Keeps room for the warm-ups. Each player who is owed one is penciled into a half hour, and is
// moved about as sessions are booked. That only shows that they all still fit. They pick their own
// slots when their turns come.
import ../clock { Span, half_hour }
import ../conditions { rest_before_match, is_second_warm_up_time }
import ../players { Name }
import ../schedule { Schedule }
import ../sessions { Session }
import ./vacancies { free_slots }

// A position in the list of hitters.
type Id = Int

type Hitter { name: Name, match_start: Int?, is_second_warm_up: Bool, opponents: List<Name> }

// A free half hour on any one court, or else the session of a host who's alone. Either holds two.
type Spot { span: Span, host: Id? = none, penciled: List<Id> = [] }

pub type WarmUps { hitters: Frozen<List<Hitter>>, spots: List<Spot> }

// It starts with all the time that the pins and the sessions that have begun leave.
pub fn WarmUps.new(schedule: Schedule, names: [Name]) -> WarmUps {
  conditions = schedule.conditions
  hitters = names.map(name => Hitter {
    name,
    match_start: if schedule.second_warm_up_of(name) is some(owed) {
      conditions.delayed_match(owed)?.start
    } else {
      conditions.first_start(name)
    },
    is_second_warm_up: schedule.is_down_for_second_warm_up(name),
    opponents: conditions.draw.next_opponents(name),
  })

  spots = free_slots(
    conditions,
    schedule.now,
    schedule.sessions.filter(it => schedule.is_fixed(it)),
  )
    .filter(slot => slot.span.length() == half_hour)
    .map(slot => Spot { span: slot.span })
  WarmUps { hitters: Frozen.of(hitters), spots }
}

// Owes this player a warm-up, if it fits with those that are owed already.
pub fn WarmUps.admit(edit self, name: Str) -> Bool {
  var asked = Set<Id>()
  @pencil_in(@id_of(name), edit asked)
}

// Takes note of a new session, or of one that has been joined.
pub fn WarmUps.book(edit self, session: Session) {
  if not @give_up_room(session).is_empty() { panic("a session that costs a warm-up is barred") }
}

pub fn WarmUps.allows(self, session: Session) -> Bool {
  var trial = copy self
  trial.give_up_room(session).is_empty()
}

// Whom a player may share a new session with, if it's to cost no warm-up.
pub type Company = anyone | only(Set<Name>)

pub fn WarmUps.company_for(self, name: Str, span: Span) -> Company {
  var trial = copy self
  evicted = trial.clear(span)
  match trial.pencil_in_again(evicted, [@id_of(name)])[..] {
    [] => :anyone
    [crowd] => :only(crowd)
    else => :only(Set())
  }
}

// Players among whom there's one too many. The rest would fit without any one of them.
type Crowd = Set<Name>

fn WarmUps.give_up_room(edit self, session: Session) -> List<Crowd> {
  first = @id_of(session.host)
  evicted = if @spots.find_where(it => it.host == first) is some(joined) {
    @spots.remove(joined).penciled
  } else {
    @clear(session.slot.span)
  }

  if session.guest is none { @spots.push(Spot { span: session.slot.span, host: first }) }
  @pencil_in_again(evicted, session.players().map(name => @id_of(name)))
}

// Takes away one court's worth of this time, and returns those who were penciled into it.
fn WarmUps.clear(edit self, span: Span) -> List<Id> {
  var evicted = List<Id>()
  for from in span.from..span.until by half_hour {
    free = @spots.find_where(it => it.host is none and it.span.from == from)
      else panic("a session is in a free slot")
    evicted += @spots.remove(free).penciled
  }

  evicted
}

// Finds room for the evicted, now that `booked` need none. There's a crowd for each warm-up lost.
fn WarmUps.pencil_in_again(edit self, evicted: [Id], booked: [Id]) -> List<Crowd> {
  for edit spot in @spots { spot.penciled.retain(it => not booked.has(it)) }
  var crowds = List<Crowd>()
  for player in evicted {
    var asked = Set<Id>()
    if booked.has(player) or @pencil_in(player, edit asked) { continue }
    var crowd = Set<Name>()
    for id in asked { crowd.add(@hitters.value[id].name) }
    crowds.push(crowd)
  }

  crowds
}

// This is a search for an augmenting path. If every spot that would do is full, she takes the place
// of someone who can be found another. If it fails, nothing has changed.
fn WarmUps.pencil_in(edit self, player: Id, edit asked: Set<Id>) -> Bool {
  asked.add(player)
  if @spots.find_where(spot => @has_room(spot, player)) is some(free) {
    @spots[free].penciled.push(player)
    return true
  }

  for position in 0..@spots.size {
    for seat in 0..@spots[position].penciled.size {
      holder = @spots[position].penciled[seat]
      if asked.has(holder) or not @has_room(@spots[position], player, leaving: holder) { continue }
      @spots[position].penciled[seat] = player
      if @pencil_in(holder, edit asked) { return true }
      @spots[position].penciled[seat] = holder
    }
  }

  false
}

fn WarmUps.has_room(self, spot: Spot, player: Id, leaving: Id? = none) -> Bool {
  start = @hitters.value[player].match_start else panic("a warm-up is for a match")
  if spot.span.until + rest_before_match > start { return false }
  if @hitters.value[player].is_second_warm_up and not is_second_warm_up_time(start, spot.span) {
    return false
  }

  var partner = spot.host
  for other in spot.penciled {
    if other == leaving { continue }
    if partner is not none { return false }
    partner = other
  }

  (a, b) = (@hitters.value[player], @hitters.value[partner else return true])
  not a.opponents.has(b.name) and not b.opponents.has(a.name)
}

fn WarmUps.id_of(self, name: Str) -> Id {
  @hitters.value.find_where(it => it.name == name) else panic("everyone in a plan is in the queue")
}
