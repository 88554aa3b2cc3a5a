// One player's account: what they asked for each day, what they got, and who got it instead.
import icons { Icon }
import text_search
import widgets/combobox
import widgets/dialog
import ../desk
import ../rules/clock { time_text }
import ../rules/day { Day }
import ../rules/players { Name, Player }
import ../rules/week { weekday }
import ../rules/wording
import ../rules/accounts/contest { Rival, rivals }
import ../rules/accounts/credit { Statement }
import ../rules/planning/unplaced { unplaced, without_second_warm_up }
import ../rules/requests/requests { Request }
import ./marks { Change }

const rivals_shown = 2

var opened: Name? = none

pub view PlayerLink(name: Str) {
  <button class="link player" on.click={@opened = name}>{name}</button>
}

pub view AccountSearch() {
  var query = ""
  live found = desk.week.today.names().filter(name => text_search.contains(name, @query)).sorted()

  <combobox.Combobox
    aria-label="Open a player’s account"
    placeholder="Open a player’s account…"
    mode={:auto_highlight}
    text={@query}
    options={@found}
    on.input={@query = value}
    on.pick={(@opened, @query) = (value, "")}
  >
    view row(name) { {name} }
  </combobox.Combobox>
}

pub view AccountDrawer() {
  if desk.week.today.players.first_where(it => it.name == @opened) is some(player) {
    <dialog.Sheet side={:right} class="account" aria-label="Account" on.close={@opened = none}>
      <Heading player={player}/>
      <DayEntry day={desk.week.today} name={player.name}/>
      for day in desk.week.past.reversed() { <DayEntry day={day} name={player.name}/> }
    </dialog.Sheet>
  }
}

view Heading(player: Player) {
  <header class="spread">
    <hgroup>
      <p class="eyebrow">"Account"</p>
      <h2>{player.name}</h2>
      <p class="note">
        if player.is_left_handed { "Left-handed." } else { "Right-handed." }
        if player.seed is some(seed) {
          " Seeded {wording.ordinal(seed)}, which counts for nothing here."
        }
      </p>
    </hgroup>
    <button class="icon ghost" aria-label="Close" on.click={@opened = none}>
      <Icon name={icons.x}/>
    </button>
  </header>
}

view DayEntry(day: Day, name: Str) {
  <section aria-label={weekday(day)}>
    <h3 class="eyebrow spread">
      <span>{weekday(day)}</span>
      if day.place_of(name) is some(place) {
        <span>"{wording.ordinal(place)} of {day.queue().size} in the queue"</span>
      }
    </h3>
    if day.request_of(name) is some(request) {
      <Outcome day={day} request={request}/>
    } else if day.schedule.washouts.get(name) is some(lost) {
      <p class="note">
        "Rained off at " <span class="washout">{lost.slot.text()}</span>
        ", and then no longer needed a court."
      </p>
    } else {
      <p class="note">"Didn't ask for a court."</p>
    }
    <Ledger statement={day.statement_of(name)}/>
  </section>
}

view Outcome(day: Day, request: Request) {
  live others = rivals(day, request.name)

  name = request.name

  <dl class="outcome">
    <dt>"Asked for"</dt>
    <dd>
      if request.match_start is some(start) { "Warm-up for {time_text(start)}" } else { "Practice" }
      ", {wording.wish_text(request.wish)}"
      if wording.left_hander_text(day, name) is some(text) { <p class="note">{text}</p> }
      if wording.missed_partner_text(day, name) is some(text) { <p class="note">{text}</p> }
      for text in wording.impossible_wish_texts(day, request) { <p class="note">{text}</p> }
    </dd>
    if day.schedule.washouts.get(name) is some(lost) {
      <dt>"Rained off"</dt>
      <dd class="washout">{lost.slot.text()}</dd>
    }
    <dt>"Got"</dt>
    <dd>
      <Given day={day} name={name}/>
      if wording.sacrifice_text(day, name) is some(text) { <p class="note sacrifice">{text}</p> }
    </dd>
    if not @others.is_empty() {
      <dt>"Who got it"</dt>
      <dd><Rivals day={day} name={name} others={@others}/></dd>
    }
    if day.schedule.is_down_for_second_warm_up(name) {
      <dt>"Second warm-up"</dt>
      <dd class="second"><SecondWarmUpGiven day={day} name={name}/></dd>
    }
  </dl>
}

view Given(day: Day, name: Str) {
  if day.schedule.session_of(name) is some(session) {
    {session.slot.text()}
    if session.partner_of(name) is some(partner) { ", with {partner}" }
    <p class="note">{wording.origin_text(day, session)}</p>
  } else if unplaced(day).first_where(it => it.name == name) is some(player) {
    "No court"
    <p class="note">{wording.reason_text(player.reason)}</p>
  }
}

view SecondWarmUpGiven(day: Day, name: Str) {
  if day.schedule.second_session_of(name) is some(session) {
    {session.slot.text()}
    if session.partner_of(name) is some(partner) { ", with {partner}" }
  } else if without_second_warm_up(day.schedule).first_where(it => it.name == name)
      is some(player) {
    "No court"
    <p class="note">{wording.reason_text(player.reason)}</p>
  }
  <p class="note">{wording.second_warm_up_text}</p>
}

view Rivals(day: Day, name: Str, others: [Rival]) {
  var shows_all = false
  live shown = if @shows_all { others.size } else { min(others.size, rivals_shown) }

  for rival in others[..@shown] key rival.session.slot {
    <div class="rival">
      {rival.session.players().map(it => day.short_name(it)).join(" & ")}
      <small>" {rival.session.slot.text()}"</small>
      <p class="note">{wording.verdict_text(day, name, rival.verdict)}</p>
    </div>
  }
  if @shown < others.size {
    <button class="link note" on.click={@shows_all = true}>
      "Show {others.size - @shown} more"
    </button>
  }
}

view Ledger(statement: Statement) {
  <ul class="ledger">
    <li class="spread">"Brought forward " <span>"{statement.opening}"</span></li>
    for hardship in statement.hardships {
      <li class="spread">"{hardship.label} " <Change credit={hardship.credit}/></li>
    }
    if statement.spent > 0 {
      <li class="spread">"Time on a match court " <Change credit={-statement.spent}/></li>
    }
    <li class="spread total">"Carried forward " <span>"{statement.closing()}"</span></li>
  </ul>
}
