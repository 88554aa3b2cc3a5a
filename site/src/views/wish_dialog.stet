import widgets/dialog
import ../desk
import ../rules/week { weekday }
import ../rules/wording { hours_text }
import ../rules/reading/hours { ask_for_am_or_pm, read_hours }
import ../rules/reading/typed { tidied }
import ../rules/requests/requests { Wish }

pub view WishDialog(name: Str, on.close) {
  var draft = desk.day.wishes.get(name) else Wish {}
  var hours = @draft.hours.map(span => hours_text(span)) else ""
  var partner = @draft.partner else ""

  live span = read_hours(tidied(@hours).lower_ascii())
  live has_bad_hours = @span is none and not @hours.is_blank()

  fn save() {
    if @has_bad_hours { return }
    wish = Wish { ..@draft, hours: @span, partner: if @partner == "" { none } else { @partner } }
    if desk.change(day => day.enter([:wish(name, wish)])) { on.close() }
  }

  fn withdraw() {
    if desk.change(day => day.withdraw_wish(name)) { on.close() }
  }

  <dialog.Dialog aria-label="Wish" on.close={on.close()}>
    <form on.submit={save()}>
      <h2>"{name}, {weekday(desk.day)}"</h2>
      <label>
        "Hours"
        <input
          aria-label="Hours"
          placeholder="Any time"
          aria-invalid={@has_bad_hours}
          value={edit @hours}
        />
        <small class.gain={@has_bad_hours}>
          {ask_for_am_or_pm(tidied(@hours)) else "Write it like 9–11, after 2 or morning."}
        </small>
      </label>
      <PartnerChoice name={name} partner={edit @partner}/>
      <label>
        <input type="checkbox" checked={edit @draft.wants_match_court}/>"Wants a match court"
      </label>
      <label>
        <input type="checkbox" checked={edit @draft.wants_left_hander}/>"Wants a left-hander"
      </label>
      <label>
        <input type="checkbox" checked={edit @draft.is_resting}/>"Is resting, and needs no court"
      </label>
      <footer>
        if desk.day.wishes.has(name) {
          <button type="button" class="apart" on.click={withdraw()}>"Withdraw"</button>
        }
        <button type="button" on.click={on.close()}>"Cancel"</button>
        <button class="primary" disabled={@has_bad_hours}>"Save"</button>
      </footer>
    </form>
  </dialog.Dialog>
}

view PartnerChoice(name: Str, edit partner: Text) {
  <label>
    "Partner"
    <select value={edit @partner}>
      <option value="">"Anyone"</option>
      for other in desk.day.names().filter(it => it != name).sorted() {
        is_opponent = desk.day.schedule.conditions.draw.may_meet_next(name, other)
        <option value={other} disabled={is_opponent}>
          {other} if is_opponent { " (could meet next)" }
        </option>
      }
    </select>
  </label>
}
