// Declining a second warm-up.
part of day

// Takes a player off the list for a second warm-up, until her match is put back again.
pub fn Day.decline_second_warm_up(edit self, name: Str) {
  claim keeps_what_was_played(old self, self)
  claim every pin in old @schedule.sessions {
    if pin.is_pinned and not pin.is_second_warm_up_for(name) { @schedule.sessions.has(pin) }
  }

  @schedule.strike_off(name)
  @fill_gaps()
}
