import widgets/dialog
import widgets/toasts
import ../desk
import ../rules/clock { Span, end_of_day, half_hour, half_hours, hour, time_text }
import ../rules/day { Day, after_rain }
import ../rules/wording {
  delay_text, losses_text, matches_taken_off_text, rain_problem_text, second_warm_ups_text,
}

pub view RainDialog(on.close) {
  live schedule = desk.week.today.schedule
  live earliest = max(max(@schedule.now, half_hour), @schedule.conditions.extent().from)
  live times = [@earliest]
    + half_hours(@earliest + 1, max(@schedule.conditions.extent().until, @earliest + 2 * hour))

  var courts = List<Text>()
  var span = Span { from: @earliest, until: (@earliest / hour + 2) * hour }

  live problem = rain_problem_text(@courts, @span, @schedule.now)

  fn close_courts() {
    if @problem is not none { return }
    before = copy desk.week.today
    after = after_rain(before, @courts, @span)
    desk.change(day => day = copy after)
    toasts.show(losses_text(before, after))
    if matches_taken_off_text(before, after) is some(text) {
      toasts.show(text, kind: :warning, duration: 15s)
    }

    on.close()
  }

  <dialog.Dialog aria-label="Close wet courts" on.close={on.close()}>
    <form on.submit={close_courts()}>
      <h2>"Close wet courts"</h2>
      <CourtChoices chosen={edit @courts}/>
      <div class="pair">
        <TimeChoice
          label="From"
          times={@times.filter(time => time < end_of_day)}
          time={edit @span.from}
        />
        <TimeChoice label="Until" times={@times} time={edit @span.until}/>
      </div>
      <p class="note">
        "This sets the clock to {time_text(@span.from)}. Sessions that are over by then stay as they are, and so do pins on dry courts."
      </p>
      <div class="alert forecast" role="status">
        if @problem is some(problem) {
          <p>{problem}</p>
        } else {
          <Forecast before={desk.week.today} after={after_rain(desk.week.today, @courts, @span)}/>
        }
      </div>
      <footer>
        <button type="button" on.click={on.close()}>"Cancel"</button>
        <button class="primary" disabled={@problem is not none}>"Close and replan"</button>
      </footer>
    </form>
  </dialog.Dialog>
}

view Forecast(before: Day, after: Day) {
  live delays = before.schedule.conditions.matches
    .sorted_by(game => (game.court[..], game.start))
    .filter_map(game => delay_text(game, after))

  if not @delays.is_empty() {
    <ul>
      for line in @delays { <li>{line}</li> }
    </ul>
  }
  <p>{losses_text(before, after)}</p>
  if second_warm_ups_text(before, after) is some(text) { <p>{text}</p> }
}

view CourtChoices(edit chosen: List<Text>) {
  live all = desk.week.today.schedule.conditions.courts.map(court => court.name)

  <fieldset class="pair">
    <legend class="sr-only">"Courts"</legend>
    <label>
      <input
        type="checkbox"
        checked={@chosen.size == @all.size}
        on.change={@chosen = if checked { @all } else { [] }}
      />
      "Every court"
    </label>
    for court in @all {
      <label>
        <input
          type="checkbox"
          checked={@chosen.has(court)}
          on.change={if checked { @chosen.push(court) } else { @chosen.retain(it => it != court) }}
        />
        {court}
      </label>
    }
  </fieldset>
}

view TimeChoice(label: Str, times: [Int], edit time: Int) {
  <label>
    {label}
    <select value={edit @time}>
      for choice in times { <option value="{choice}">{time_text(choice)}</option> }
    </select>
  </label>
}
