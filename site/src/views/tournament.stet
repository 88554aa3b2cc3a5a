// The menu for the tournament as a whole.
import icons { Icon }
import text_search
import widgets/combobox
import widgets/dialog
import widgets/menus
import widgets/toasts
import ../desk
import ../rules/players { Name }
import ../rules/wording { objection_text, replacement_text }
import ../sample/sample { invented_setup, invented_week }
import ../rules/reading/setup { Setup, add_player, change_courts, courts_text, read_week }
import ../rules/reading/typed { Unreadable, find_player, tidied }

type Form = new_tournament | late_player | replacement | courts

var form: Form? = none
var problem = ""

// This outlasts its dialog, so that a stray Escape doesn't lose a whole draw.
var draft = Setup { courts: invented_setup.courts.trim() }

fn show(wanted: Form?) { (@form, @problem) = (wanted, "") }

pub view TournamentMenu() {
  <menus.Menu class="icon ghost" aria-label="Tournament">
    view label() { <Icon name={icons.ellipsis}/> }
    <menus.MenuItem on.click={show(:late_player)}>"Add a player…"</menus.MenuItem>
    <menus.MenuItem on.click={show(:replacement)}>"Replace a player…"</menus.MenuItem>
    <menus.MenuItem on.click={show(:courts)}>"Change the courts…"</menus.MenuItem>
    <menus.MenuItem on.click={show(:new_tournament)}>"Start your own tournament…"</menus.MenuItem>
    <menus.MenuItem on.click={restart()}>"Restart the invented one…"</menus.MenuItem>
  </menus.Menu>
}

action restart() {
  skip if running

  if await dialog.confirm(
    "Restart the invented tournament?",
    detail: "It replaces the week that’s on the desk.",
    accept: "Restart",
    is_destructive: true,
  ) {
    desk.set_week(invented_week())
  }
}

pub view TournamentDialogs() {
  <dialog.ConfirmDialog/>
  if @form == :new_tournament { <NewTournament/> }
  if @form == :late_player { <LatePlayer/> }
  if @form == :replacement { <Replacement/> }
  if @form == :courts { <CourtHours/> }
}

fn start_week() {
  desk.set_week(read_week(@draft))
  show(none)
}

view NewTournament() {
  <dialog.Dialog class="setup" aria-label="New tournament" on.close={show(none)}>
    <form on.submit={start_week() catch unreadable { @problem = unreadable.why }}>
      <h2>"Your own tournament"</h2>
      <label>"Name" <input value={edit @draft.title}/></label>
      <div class="pair">
        <Lines
          label="The draw, from the top"
          example="Ines Okafor, 1\nBye\nNoor Haddad, L\nMika Sato"
          text={edit @draft.draw}
        >
          "After a name, L marks a left-hander, and a number is a seed."
        </Lines>
        <Lines label="Other players" example="Anouk Delisle, L" text={edit @draft.others}>
          "Doubles players, alternates and anyone else who may practice."
        </Lines>
      </div>
      <CourtLines text={edit @draft.courts}/>
      <p class="note">"This replaces the week that’s on the desk."</p>
      <Buttons action="Start the week"/>
    </form>
  </dialog.Dialog>
}

view CourtHours() {
  var text = courts_text(desk.week.today.schedule.conditions.courts)

  fn save() {
    var today = copy desk.week.today
    change_courts(edit today, @text)
    desk.change(day => day = copy today)
    show(none)
  }

  <dialog.Dialog aria-label="Change the courts" on.close={show(none)}>
    <form on.submit={save() catch unreadable { @problem = unreadable.why }}>
      <h2>"The courts, from now on"</h2>
      <CourtLines text={edit @text}/>
      <Buttons action="Save"/>
    </form>
  </dialog.Dialog>
}

view CourtLines(edit text: Text) {
  <Lines label="Courts" example="Court 3, practice, 7-16" text={edit @text}>
    "Give each a name, then match, practice or distant, and then its practice hours."
  </Lines>
}

view Lines(label: Str, example: Str, edit text: Text, children: view()) {
  <label>
    {label}
    <textarea
      aria-label={label}
      placeholder={example}
      spellcheck="false"
      value={edit @text}
    ></textarea>
    <small>children()</small>
  </label>
}

view LatePlayer() {
  var line = ""

  fn add() {
    var week = copy desk.week
    name = add_player(edit week.today.players, tidied(@line))
    desk.set_week(week)
    toasts.show("{name} can now ask for a court.")
    show(none)
  }

  <dialog.Dialog aria-label="Add a player" on.close={show(none)}>
    <form on.submit={add() catch unreadable { @problem = unreadable.why }}>
      <h2>"Add a player from outside the draw"</h2>
      <label>"Name" <input placeholder="Anouk Delisle, L" value={edit @line}/></label>
      <p class="note">"For a left-hander, add a comma and an L."</p>
      <Buttons action="Add"/>
    </form>
  </dialog.Dialog>
}

view Replacement() {
  var withdraws = ""
  var comes_in = ""
  live draw = desk.week.today.schedule.conditions.draw
  live in_draw = @draw.entrants.filter(it => it.lost_in is none).map(it => it.name)
  live others = desk.week.today.names().filter(name => @draw.entrant(name) is none)

  fn save() {
    if @withdraws.is_blank() or @comes_in.is_blank() {
      fail Unreadable { why: "Choose who withdraws, and who comes in." }
    }

    var today = copy desk.week.today
    (leaving, coming) = (find_player(today, @withdraws), find_player(today, @comes_in))
    today.replace_player(leaving, coming) catch objection {
      fail Unreadable { why: objection_text(objection) }
    }

    desk.change(day => day = copy today)
    toasts.show(replacement_text(today, leaving, coming), duration: 15s)
    show(none)
  }

  <dialog.Dialog aria-label="Replace a player" on.close={show(none)}>
    <form on.submit={save() catch unreadable { @problem = unreadable.why }}>
      <h2>"Replace a player in the draw"</h2>
      <PlayerField label="Who withdraws" names={@in_draw} text={edit @withdraws}/>
      <PlayerField label="Who comes in" names={@others} text={edit @comes_in}/>
      <p class="note">
        "The newcomer takes the line, and any listed match. Each player keeps her own credit."
      </p>
      <Buttons action="Replace"/>
    </form>
  </dialog.Dialog>
}

// Any name can be typed, so that a refusal can say why she isn't on offer.
view PlayerField(label: Str, names: [Name], edit text: Text) {
  <label>
    {label}
    <combobox.Combobox
      aria-label={label}
      placeholder="Type or choose a name"
      text={@text}
      options={names.filter(name => text_search.contains(name, @text)).sorted()}
      on.input={@text = value}
      on.pick={@text = value}
    >
      view row(name) { {name} }
    </combobox.Combobox>
  </label>
}

view Buttons(action: Str) {
  if @problem != "" { <p class="alert warning" role="alert">{@problem}</p> }
  <footer>
    <button type="button" on.click={show(none)}>"Cancel"</button>
    <button class="primary">{action}</button>
  </footer>
}
