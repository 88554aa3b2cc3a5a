import widgets/shortcuts { Command }
import widgets/tabs
import widgets/toasts
import widgets/tooltips
import ./desk
import ./selection
import ./views/account { AccountDrawer }
import ./views/closing { Creditors }
import ./views/draw_sheet { DrawSheet }
import ./views/house_rules { HouseRules }
import ./views/masthead { Masthead }
import ./views/match_dialog { MatchDialog }
import ./views/panel { Panel }
import ./views/paste_dialog { PasteDialog }
import ./views/roster { Roster }
import ./views/sheet { Sheet }
import ./views/toolbar { Toolbar }
import ./views/tournament { TournamentDialogs }
import ./views/waiting { Waiting }

table Part | label: Str {
  sheet    | "Day sheet"
  players  | "Wishes and credit"
  draw     | "Draw and results"
  rules    | "House rules"
}

var part = Part.sheet

type Shortcut = undo | redo | let_go

const commands = [
  Command { id: Shortcut.undo, label: "Undo", keys: "mod+z" },
  Command { id: Shortcut.redo, label: "Redo", keys: "mod+shift+z" },
  Command { id: Shortcut.let_go, label: "Deselect", keys: "escape" },
]

fn run(shortcut: Shortcut) {
  match shortcut {
    :undo => desk.undo()
    :redo => desk.redo()
    :let_go => selection.select(none)
  }
}

fn show_sheet() {
  @part = :sheet
  selection.select(none)
}

view Page() {
  var listener = shortcuts.Listener()

  <div class="page light" on.keydown={if @listener.press(event, commands) is some(id) { run(id) }}>
    <Masthead/>
    <main>
      if desk.is_unreadable {
        <p class="alert warning">"The saved week couldn't be read, so this is the invented one."</p>
      }
      <div class="bar screen-only">
        <tabs.Tabs
          id="parts"
          aria-label="Parts of the desk"
          items={Part.all}
          selected={@part}
          on.select={@part = value}
        >
          view label(item) { {item.label} }
        </tabs.Tabs>
        <Toolbar key={desk.day.number} on.new_day={show_sheet()}/>
      </div>
      <tabs.Panel id="parts">
        match @part {
          :sheet => <DaySheet/>
          :players => <Roster/>
          :draw => <DrawSheet/>
          :rules => <HouseRules/>
        }
      </tabs.Panel>
    </main>
    <AccountDrawer/>
    <MatchDialog/>
    <PasteDialog/>
    <TournamentDialogs/>
    <toasts.ToastList/>
    <tooltips.Tooltips/>
  </div>
}

view DaySheet() {
  live day = selection.trial else desk.day

  <div class="desk">
    <Sheet day={@day}/>
    <aside><Panel/><Waiting day={@day}/><Creditors day={@day}/></aside>
  </div>
}
