// The card beside the sheet, while a move is being tried.
import ../desk
import ../selection
import ../rules/day { Day }
import ../rules/wording { objection_text }
import ../rules/booking/moves { Effect, Held, effects }
import ./marks { Change }

pub view Trial(held: Held) {
  if selection.trial is some(after) { <Consequences after={after}/> } else { <Prompt held={held}/> }
}

view Prompt(held: Held) {
  match held {
    :session(_) => {
      <h2>"Moving a session"</h2>
      <p class="note">
        "Choose a session to swap with, or a free time. You’ll see what it does before anything changes."
      </p>
    }
    :player(name) => {
      <h2>"Moving {name}"</h2>
      <p class="note">
        "Choose a player to swap with, or a free time. You’ll see what it does before anything changes."
      </p>
    }
  }
  if selection.objection is some(objection) {
    <p class="alert warning" role="alert">{objection_text(objection)}</p>
  }
  <div class="row"><button on.click={selection.put_down()}>"Cancel"</button></div>
}

view Consequences(after: Day) {
  <h2>"If you keep this"</h2>
  <ul class="ruled effects">
    for effect in effects(desk.day, after) {
      <li>
        <div class="spread">"{effect.name} " <Change credit={effect.credit}/></div>
        <p class="note">{outcome(after, effect)}</p>
      </li>
    }
  </ul>
  <p class="note">"The figures are changes in credit. What you moved will be pinned."</p>
  <div class="row">
    <button class="primary" autofocus on.click={selection.keep()}>"Keep"</button>
    <button on.click={selection.try_move(none)}>"Try another"</button>
    <button class="ghost" on.click={selection.put_down()}>"Cancel"</button>
  </div>
}

fn outcome(day: Day, effect: Effect) -> Text {
  session = effect.session else return "No court"
  partner = session.partner_of(effect.name) else return "{session.slot.text()}, alone"
  "{session.slot.text()}, with {day.short_name(partner)}"
}
