// Gives a withdrawn player's line in the draw to one of the other players.
part of day

pub fn Day.replace_player(edit self, leaving: Str, coming: Str) {
  @check_replacement(leaving, coming)
  warmed_up = @schedule.warmed_up()
  @schedule.replace_player(leaving, coming)
  @keep_bygone_draw()
  @morning_draw = @morning_draw.with_replacement(leaving, coming)
  @settle(warmed_up)
}

fn Day.keep_bygone_draw(edit self) {
  now = @schedule.now
  if @schedule.is_evening_before() or @bygone_draws.any(it => it.until >= now) { return }
  @bygone_draws.push(BygoneDraw { until: now, draw: @morning_draw })
}

fn Day.check_replacement(self, leaving: Str, coming: Str) {
  (draw, matches) = (@schedule.conditions.draw, @schedule.conditions.matches)
  if @schedule.now >= end_of_day { fail Objection.week_over }
  entrant = draw.entrant(leaving) else fail Objection.not_in_draw(leaving)
  if entrant.lost_in is not none { fail Objection.has_lost(leaving) }
  if draw.has_won(leaving) { fail Objection.has_won(leaving) }
  if matches.first_where(it => it.has(leaving) and it.start < @schedule.now) is some(game) {
    fail Objection.match_begun(game)
  }

  if draw.entrant(coming) is some(other) {
    if other.lost_in is none { fail Objection.already_in_draw(coming) }
    fail Objection.has_lost(coming)
  }

  if not @names().has(coming) { fail Objection.not_a_player(coming) }
}
