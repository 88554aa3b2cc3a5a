// The card beside the sheet, for the session that's selected.
import icons { Icon }
import ../desk
import ../selection
import ../rules/sessions { Session }
import ../rules/wording { left_hander_text, origin_text, second_warm_up_text, wish_text }
import ./account { PlayerLink }
import ./marks { Again, Change, Hand }
import ./paste_dialog
import ./trial { Trial }

pub view Panel() {
  if selection.held is some(held) {
    <section class="panel paper screen-only" aria-label="Move"><Trial held={held}/></section>
  } else if selection.session is some(session) {
    <section class="panel paper screen-only" aria-label="Session">
      <Details session={session}/>
    </section>
  } else if desk.is_open and desk.day.queue().is_empty() {
    <section class="panel paper screen-only">
      <h2>"A blank sheet"</h2>
      <p class="note">"Enter the day’s matches and the players’ wishes, and it fills itself in."</p>
      <button class="primary" on.click={paste_dialog.open()}>"Paste matches and wishes"</button>
    </section>
  } else if desk.is_open {
    <p class="hint screen-only">
      "A poor slot today earns credit, and credit picks first tomorrow. Choose any session to see why it’s there, pin it or try a swap."
    </p>
  } else {
    <p class="hint screen-only">
      "This day is closed. Choose any session to see why it was there."
    </p>
  }
}

view Details(session: Session) {
  <header class="spread">
    <h2>{session.slot.text()}</h2>
    <button class="icon ghost small" aria-label="Deselect" on.click={selection.select(none)}>
      <Icon name={icons.x}/>
    </button>
  </header>
  <p class="note">{origin_text(desk.day, session)}</p>
  <ul class="ruled">
    for name in session.players() {
      <li>
        if session.is_second_warm_up_for(name) {
          <HitterAgain name={name}/>
        } else {
          <Hitter name={name}/>
        }
      </li>
    }
  </ul>
  if desk.day.schedule.has_begun(session) {
    <p class="note">"This session has begun, so it stays as it is."</p>
  } else {
    <div class="row">
      <button on.click={desk.change(day => day.set_pinned(session.host, not session.is_pinned))}>
        <Icon name={icons.pin}/>
        if session.is_pinned { "Unpin" } else { "Pin" }
      </button>
      <button on.click={selection.pick_up(:session(session.host))}>
        <Icon name={icons.arrow_left_right}/>"Move or swap"
      </button>
      for name in session.players() {
        <button on.click={selection.pick_up(:player(name))}>
          "Swap {desk.day.short_name(name)}"
        </button>
      }
      for owed in session.second_warm_ups {
        <button on.click={desk.change(day => day.decline_second_warm_up(owed.name))}>
          "Decline for {desk.day.short_name(owed.name)}"
        </button>
      }
    </div>
  }
}

view Hitter(name: Str) {
  live statement = desk.day.statement_of(name)

  <div class="spread">
    <span><PlayerLink name={name}/><Hand day={desk.day} name={name}/></span>
    <Change credit={@statement.change()}/>
  </div>
  <p class="note">
    if desk.day.request_of(name) is some(request) { "Wish: {wish_text(request.wish)}. " }
    if left_hander_text(desk.day, name) is some(text) { "{text} " }
    for hardship in @statement.hardships { <span class="gain">"{hardship.label}. "</span> }
  </p>
}

view HitterAgain(name: Str) {
  <div class="spread">
    <span><PlayerLink name={name}/><Hand day={desk.day} name={name}/></span>
    <Again/>
  </div>
  <p class="note">{second_warm_up_text}</p>
}
