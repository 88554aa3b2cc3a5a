// Who is left without a court, and why.
import ./day { Day }
import ./players { Name }
import ./vacancies { all_slots, free_slots }

pub type Reason =
  | rained_off
  | nothing_open_in_time
  | all_wet
  | free_time_has_passed
  | taken_or_wet
  | all_taken

pub data Unplaced { key name: Name, reason: Reason }

pub fn unplaced(day: Day) -> List<Unplaced> {
  // Everyone in the queue is either on the sheet or in this list, and nobody is in both.
  claim every request in day.queue() {
    day.schedule.is_placed(request.name) != result.any(it => it.name == request.name)
  }

  // Whatever the queue says, nobody with a wish or a match is left off both.
  claim every player in day.players {
    if day.wants_court(player.name) {
      day.schedule.sessions.any(it => it.first == player.name or it.second == player.name)
        != result.any(it => it.name == player.name)
    }
  }

  day.queue()
    .filter(request => not day.schedule.is_placed(request.name))
    .map(request => Unplaced { name: request.name, reason: reason_for(day, request.name) })
}

fn reason_for(day: Day, name: Str) -> Reason {
  if day.schedule.washouts.has(name) { return :rained_off }
  conditions = day.schedule.conditions
  usable = all_slots(conditions.courts).filter(slot => {
    conditions.is_in_time(name, slot) and conditions.slot_objection(slot) != :match_on_court
  })

  if usable.is_empty() { return :nothing_open_in_time }
  if usable.all(slot => conditions.is_wet(slot)) { return :all_wet }
  if free_slots(conditions, 0, day.schedule.sessions).any(slot => usable.has(slot)) {
    return :free_time_has_passed
  }

  if usable.any(slot => conditions.is_wet(slot)) { :taken_or_wet } else { :all_taken }
}
