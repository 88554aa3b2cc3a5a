// The controls for running the open day.
import icons { Icon }
import widgets/toasts
import ../desk
import ../rules/clock { end_of_day, half_hours, time_text }
import ../rules/week { weekday }
import ../rules/booking/moves { effects }
import ./closing { ClosingDialog }
import ./paste_dialog
import ./rain { RainDialog }

pub view Toolbar(on.new_day) {
  var is_closing = false
  var is_raining = false

  <div class="row toolbar">
    if desk.is_open {
      <DeskClock/>
      <button class="ghost" on.click={paste_dialog.open()}>
        <Icon name={icons.clipboard_paste}/>"Paste"
      </button>
      <button class="ghost" on.click={@is_raining = true}>
        <Icon name={icons.cloud_rain}/>"Rain"
      </button>
      <button class="ghost" on.click={replan()}><Icon name={icons.refresh_cw}/>"Replan"</button>
    }
    <button class="ghost" on.click={Window.print()}><Icon name={icons.printer}/>"Print"</button>
    if desk.is_open {
      <button class="primary" on.click={@is_closing = true}>"Close {weekday(desk.day)}"</button>
    }
  </div>
  if @is_closing {
    <ClosingDialog
      on.close={@is_closing = false}
      on.finish={
        @is_closing = false
        on.new_day()
      }
    />
  }
  if @is_raining { <RainDialog on.close={@is_raining = false}/> }
}

// It offers only later times, since the clock never goes back.
view DeskClock() {
  live now = desk.day.schedule.now
  live extent = desk.day.schedule.conditions.extent()

  <select
    aria-label="Time now"
    value={@now}
    on.change={desk.change(day => day.schedule.advance(value))}
  >
    for time in [@now]
        + half_hours(max(@extent.from, @now + 1), min(@extent.until, end_of_day - 1)) {
      <option value="{time}">
        if time == 0 { "The evening before" } else { "It’s {time_text(time)}" }
      </option>
    }
  </select>
}

fn replan() {
  before = copy desk.day
  desk.change(day => day.replan())
  moved = effects(before, desk.day).size
  toasts.show(
    if moved == 0 {
      "Replanned, and nobody moved."
    } else {
      "Replanned, with changes for {moved.with_noun("player", "players")}."
    }
  )
}
