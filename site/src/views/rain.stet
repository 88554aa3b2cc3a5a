import widgets/dialog
import widgets/toasts
import ../desk
import ../rules/clock { Span, end_of_day, half_hour, half_hours, hour, time_text }
import ../rules/day { Day }
import ../rules/schedule { is_displaced }
import ../rules/sessions { Match }
import ../rules/booking/moves { effects }
import ../rules/matches/order_of_play { lists }

pub view RainDialog(on.close) {
  live schedule = desk.week.today.schedule
  live earliest = max(max(@schedule.now, half_hour), @schedule.conditions.extent().from)
  live times = [@earliest]
    + half_hours(@earliest + 1, max(@schedule.conditions.extent().until, @earliest + 2 * hour))

  var courts = List<Text>()
  var span = Span { from: @earliest, until: (@earliest / hour + 2) * hour }

  live problem = problem_with(@courts, @span, @schedule.now)

  fn close_courts() {
    if @problem is not none { return }
    before = copy desk.week.today
    after = after_rain(before, @courts, @span)
    desk.change(day => day = copy after)
    toasts.show(losses_text(before, after))
    warn_of_matches_taken_off(before, after)
    on.close()
  }

  <dialog.Dialog aria-label="Close wet courts" on.close={on.close()}>
    <form on.submit={close_courts()}>
      <h2>"Close wet courts"</h2>
      <CourtChoices chosen={edit @courts}/>
      <div class="pair">
        <TimeChoice
          label="From"
          times={@times.filter(time => time < end_of_day)}
          time={edit @span.from}
        />
        <TimeChoice label="Until" times={@times} time={edit @span.until}/>
      </div>
      <p class="note">
        "This sets the clock to {time_text(@span.from)}. Sessions that are over by then stay as they are, and so do pins on dry courts."
      </p>
      <div class="alert forecast" role="status">
        if @problem is some(problem) {
          <p>{problem}</p>
        } else {
          <Forecast before={desk.week.today} after={after_rain(desk.week.today, @courts, @span)}/>
        }
      </div>
      <footer>
        <button type="button" on.click={on.close()}>"Cancel"</button>
        <button class="primary" disabled={@problem is not none}>"Close and replan"</button>
      </footer>
    </form>
  </dialog.Dialog>
}

view Forecast(before: Day, after: Day) {
  live delays = before.schedule.conditions.matches
    .sorted_by(game => (game.court[..], game.start))
    .filter_map(game => delay_text(game, after))

  if not @delays.is_empty() {
    <ul>
      for line in @delays { <li>{line}</li> }
    </ul>
  }
  <p>{losses_text(before, after)}</p>
  if second_warm_ups_text(before, after) is some(text) { <p>{text}</p> }
}

view CourtChoices(edit chosen: List<Text>) {
  live all = desk.week.today.schedule.conditions.courts.map(court => court.name)

  <fieldset class="pair">
    <legend class="sr-only">"Courts"</legend>
    <label>
      <input
        type="checkbox"
        checked={@chosen.size == @all.size}
        on.change={@chosen = if checked { @all } else { [] }}
      />
      "Every court"
    </label>
    for court in @all {
      <label>
        <input
          type="checkbox"
          checked={@chosen.has(court)}
          on.change={if checked { @chosen.push(court) } else { @chosen.retain(it => it != court) }}
        />
        {court}
      </label>
    }
  </fieldset>
}

view TimeChoice(label: Str, times: [Int], edit time: Int) {
  <label>
    {label}
    <select value={edit @time}>
      for choice in times { <option value="{choice}">{time_text(choice)}</option> }
    </select>
  </label>
}

fn problem_with(courts: [Text], span: Span, now: Int) -> Text? {
  if courts.is_empty() { return "Tick the courts that are wet." }
  if span.from < now { return "It's already {time_text(now)}." }
  if span.length() <= 0 { "The courts have to reopen after they close." } else { none }
}

fn after_rain(take day: Day, courts: [Text], span: Span) -> Day {
  day.schedule.advance(span.from)
  day.close_courts(courts, span.until)
  day
}

fn warn_of_matches_taken_off(before: Day, after: Day) {
  gone = before.schedule.conditions.matches.filter(
    it => not lists(after.schedule.conditions.matches, it)
  )
  if gone.is_empty() { return }
  toasts.show(
    gone.filter_map(game => delay_text(game, after)).join(" "),
    kind: :warning,
    duration: 15s,
  )
}

fn delay_text(was: Match, day: Day) -> Text? {
  title = "{was.court}: {day.short_name(was.first)} v {day.short_name(was.second)}"
  game = day.schedule.conditions.match_between(was.first, was.second)
    else return "{title} is taken off, since it couldn't start before midnight."
  if game.start != was.start { return "{title} is put back to {time_text(game.start)}." }
  if game.suspension == was.suspension { return none }
  "{title} is suspended until {time_text((try game.suspension).until)}."
}

fn losses_text(before: Day, after: Day) -> Text {
  (conditions, now) = (after.schedule.conditions, after.schedule.now)
  lost = before.schedule.sessions.filter(
    it => conditions.is_wet(it.slot) or is_displaced(it, conditions, now)
  )
  players = lost.flat_map(session => session.players())
  placed = players.count(name => after.schedule.current_session_of(name) is not none)
  losses = "{lost.size.with_noun("session is", "sessions are")} lost"
  summary = if lost.is_empty() {
    "No session is lost."
  } else {
    "{losses}, with a new slot for {placed} of {players.size.with_noun("player", "players")}."
  }

  displaced = effects(before, after).count(it => {
    before.schedule.current_session_of(it.name) is some(was)
      and not after.schedule.has_begun(was)
      and not players.has(it.name)
  })

  if displaced == 0 { return summary }
  if lost.is_empty() {
    return "{summary} The delay changes the plans of {displaced.with_noun("player", "players")}."
  }

  "{summary} That changes the plans of {displaced.with_noun("other", "others")}."
}

fn second_warm_ups_text(before: Day, after: Day) -> Text? {
  down = after.schedule.second_warm_ups.filter(it => not before.schedule.second_warm_ups.has(it))
  if down.is_empty() { return none }
  placed = down.count(it => after.schedule.second_session_of(it.name) is not none)
  "{down.size.with_noun("player is", "players are")} down for a second warm-up, with a slot for {placed}."
}
