// How things stood earlier in the day, which is what the account of a begun session goes by. Only
// the clock turns the present into the past, so `Schedule.advance` is all that adds to it. A change
// to the conditions has nothing to note.
import json { Json }
import ../conditions { Conditions }
import ../sessions { Court, Match, Slot }
import ../draw/draw { Draw }

part saving

// The conditions from this time until the next snapshot.
pub data Snapshot {
  from: Int,
  conditions: Frozen<Conditions>,
  // The day was saved by a release that kept no earlier draws or closures, and neither had changed
  // since. `Schedule.conditions_told_to` makes do without them.
  is_partial: Bool = false,
}

// The snapshots are in order, oldest first.
pub data History { snapshots: List<Snapshot> = [] }

// It's none only if there are no snapshots.
pub fn History.at(self, time: Int) -> read Snapshot? {
  @snapshots.last_where(it => it.from <= time) else @snapshots.first()
}

// Adds a snapshot, unless nothing has changed since the last.
pub fn History.record(edit self, from: Int, conditions: Conditions) {
  last = @snapshots.last()
  if last?.conditions.value == conditions { return }
  is_partial = last is some(it)
    and it.is_partial
    and it.conditions.draw == conditions.draw
    and it.conditions.closures == conditions.closures
  @snapshots.push(Snapshot { from, conditions: Frozen.of(conditions), is_partial })
}
