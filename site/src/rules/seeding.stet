// Proves that seeding counts for nothing. Two days that differ only in their seeds have the same
// queue and accounts, and after any of the desk's changes they still differ in nothing else.
part of day

import ./booking/moves { Move, after_move }
import ./planning/unplaced { unplaced }

pub spec fn differ_only_in_seeds(a: Day, b: Day) -> Bool {
  identical(b, Day { ..a, players: b.players, opening_credit: b.opening_credit })
    and a.opening_credit == b.opening_credit
    and are_reseeded(a.players, b.players)
}

spec fn are_reseeded(a: [Player], b: [Player]) -> Bool {
  opaque

  a.size == b.size and every i in 0..a.size { identical(b[i], Player { ..a[i], seed: b[i].seed }) }
}

pub proof fn seeding_never_affects_the_queue(a: Day, b: Day) {
  require differ_only_in_seeds(a, b)
  claim identical(a.queue(), b.queue())
  claim identical(a.queue_for_planner(), b.queue_for_planner())

  prove every name: Name { a.opening_credit.get(name) == b.opening_credit.get(name) }
  prove every name: Name {
    is_left_handed(a.players, name) == is_left_handed(b.players, name)
  }

  same_requests(a, b, a.names())
}

proof fn same_requests(a: Day, b: Day, names: [Name]) {
  require every name: Name { identical(a.request_of(name), b.request_of(name)) }
  claim identical(a.requests_of(names), b.requests_of(names))

  if names.size > 0 { same_requests(a, b, names[..names.size - 1]) }
}

pub proof fn seeding_never_affects_an_account(a: Day, b: Day, name: Str) {
  require differ_only_in_seeds(a, b)
  claim identical(a.statement_of(name), b.statement_of(name))
  claim a.balance_due(name) == b.balance_due(name)

  prove every other: Name {
    is_left_handed(a.players, other) == is_left_handed(b.players, other)
  }

  prove a.opening_credit.get(name) == b.opening_credit.get(name)
}

pub proof fn seeding_never_affects_a_reason(a: Day, b: Day) {
  require differ_only_in_seeds(a, b)
  claim unplaced(a) == unplaced(b)

  seeding_never_affects_the_queue(a, b)
}

proof fn same_left_handers(a: Day, b: Day, names: [Name]) {
  require differ_only_in_seeds(a, b)
  claim identical(a.left_handers_of(names), b.left_handers_of(names))

  prove every name: Name {
    is_left_handed(a.players, name) == is_left_handed(b.players, name)
  }

  if names.size > 0 { same_left_handers(a, b, names[..names.size - 1]) }
}

proof fn queues_ignore_seeds() {
  claim every a: Day {
    every b: Day {
      if differ_only_in_seeds(a, b) { identical(a.queue_for_planner(), b.queue_for_planner()) }
    }
  } by {
    seeding_never_affects_the_queue(a, b)
  }
}

// One day under two seedings. Each method makes one of the desk's changes to both, and has to keep
// this claim. Nothing calls them. A new kind of change needs a method here, or it isn't covered.
pub type Twins { a: Day, b: Day, a_refusal: Objection?, b_refusal: Objection? }
  claim differ_only_in_seeds(@a, @b) and @a_refusal == @b_refusal

pub fn Twins.enter(edit self, entries: [Entry]) {
  proof queues_ignore_seeds()
  proof same_left_handers(@a, @b, @a.names())
  proof {
    unfold Day.enter
    unfold Day.settle
    unfold Day.replan
    unfold Day.fill_gaps_in
    unfold Day.fill_gaps
  }

  prove identical(@a.left_handers_of(@a.names()), @b.left_handers_of(@b.names()))
  @a.enter(entries) catch why { @a_refusal = why }
  @b.enter(entries) catch why { @b_refusal = why }
}

pub fn Twins.withdraw_wish(edit self, name: Str) {
  proof queues_ignore_seeds()
  proof {
    unfold Day.withdraw_wish
    unfold Day.settle
    unfold Day.replan
    unfold Day.fill_gaps_in
    unfold Day.fill_gaps
  }

  @a.withdraw_wish(name) catch why { @a_refusal = why }
  @b.withdraw_wish(name) catch why { @b_refusal = why }
}

pub fn Twins.unlist_match(edit self, first: Str, second: Str) {
  proof queues_ignore_seeds()
  proof {
    unfold Day.unlist_match
    unfold Day.settle
    unfold Day.replan
    unfold Day.fill_gaps_in
    unfold Day.fill_gaps
  }

  @a.unlist_match(first, second)
  @b.unlist_match(first, second)
}

pub fn Twins.record_result(edit self, winner: Str, loser: Str) {
  proof queues_ignore_seeds()
  proof {
    unfold Day.record_result
    unfold Day.settle
    unfold Day.replan
    unfold Day.fill_gaps_in
    unfold Day.fill_gaps
  }

  @a.record_result(winner, loser) catch why { @a_refusal = why }
  @b.record_result(winner, loser) catch why { @b_refusal = why }
}

pub fn Twins.take_back_result(edit self, loser: Str) {
  proof queues_ignore_seeds()
  proof {
    unfold Day.take_back_result
    unfold Day.settle
    unfold Day.replan
    unfold Day.fill_gaps_in
    unfold Day.fill_gaps
  }

  @a.take_back_result(loser) catch why { @a_refusal = why }
  @b.take_back_result(loser) catch why { @b_refusal = why }
}

pub fn Twins.replace_player(edit self, leaving: Str, coming: Str) {
  proof queues_ignore_seeds()
  proof {
    unfold Day.replace_player
    unfold Day.settle
    unfold Day.replan
    unfold Day.fill_gaps_in
    unfold Day.fill_gaps
  }

  prove identical(@a.names(), @b.names())
  @a.replace_player(leaving, coming) catch why { @a_refusal = why }
  @b.replace_player(leaving, coming) catch why { @b_refusal = why }
}

pub fn Twins.set_courts(edit self, courts: [Court]) {
  proof queues_ignore_seeds()
  proof {
    unfold Day.set_courts
    unfold Day.settle
    unfold Day.replan
    unfold Day.fill_gaps_in
    unfold Day.fill_gaps
  }

  @a.set_courts(courts)
  @b.set_courts(courts)
}

pub fn Twins.set_pinned(edit self, name: Str, is_pinned: Bool) {
  proof queues_ignore_seeds()
  @a.set_pinned(name, is_pinned) catch why { @a_refusal = why }
  @b.set_pinned(name, is_pinned) catch why { @b_refusal = why }
}

pub fn Twins.decline_second_warm_up(edit self, name: Str) {
  proof queues_ignore_seeds()
  @a.decline_second_warm_up(name) catch why { @a_refusal = why }
  @b.decline_second_warm_up(name) catch why { @b_refusal = why }
}

pub fn Twins.close_courts(edit self, courts: [Text], until: Int) {
  proof queues_ignore_seeds()
  @a.close_courts(courts, until)
  @b.close_courts(courts, until)
}

pub fn Twins.reopen_court(edit self, court: Str) {
  proof queues_ignore_seeds()
  @a.reopen_court(court)
  @b.reopen_court(court)
}

pub fn Twins.replan(edit self) {
  proof queues_ignore_seeds()
  proof {
    unfold Day.replan
    unfold Day.fill_gaps
  }

  @a.replan()
  @b.replan()
}

pub fn Twins.make_move(edit self, move: Move) {
  proof queues_ignore_seeds()
  proof {
    unfold attempt
    unfold after_move
    unfold Day.fill_gaps
  }

  @a_refusal = attempt(edit @a, move)
  @b_refusal = attempt(edit @b, move)
}

fn attempt(edit day: Day, move: Move) -> Objection? {
  day = after_move(copy day, move) catch why { return why }
  none
}

pub fn Twins.advance(edit self, time: Int) {
  @a.schedule.advance(time)
  @b.schedule.advance(time)
}

pub fn Twins.next(self) -> Twins {
  (a, b) = (@a.next(), @b.next())
  prove every i in 0..@a.players.size {
    name = @a.players[i].name
    @b.players[i].name == name and a.opening_credit.get(name) == b.opening_credit.get(name)
  } by {
    seeding_never_affects_an_account(@a, @b, @a.players[i].name)
  }

  prove every name: Name { a.opening_credit.get(name) == b.opening_credit.get(name) }
  Twins { a, b, a_refusal: none, b_refusal: none }
}
