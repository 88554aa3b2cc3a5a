import widgets/dialog
import widgets/toasts
import ../desk
import ../rules/day { Day }
import ../rules/week { weekday }
import ../rules/wording { entry_text }
import ../sample/sample { invented_entries }
import ../rules/reading/paste { Line, left_in_box, read_lines }

var is_open = false

// This outlasts the dialog, so that a stray Escape doesn't lose an evening's typing.
var text = ""

live lines = read_lines(desk.week.today, @text)
live entries = @lines.filter_map(line => line.entry())

pub fn open() { @is_open = true }

// The lines that couldn't be read stay in the box, to be corrected.
fn enter() {
  (read, unread) = (copy @entries, left_in_box(@lines))
  if read.is_empty() or not desk.change(day => day.enter(read)) { return }
  toasts.show("{read.size.with_noun("line", "lines")} entered.")
  @text = unread
  @is_open = not unread.is_empty()
}

fn paste_invented() {
  invented = invented_entries(desk.week.today).map(entry => entry_text(entry))
  @text = (invented + [@text]).join("\n")
}

pub view PasteDialog() {
  if not @is_open { return }
  <dialog.Dialog class="paste" aria-label="Paste" on.close={@is_open = false}>
    <form on.submit={enter()}>
      <h2>"{weekday(desk.week.today)}’s matches and wishes"</h2>
      <p class="note">
        "Write one to a line. A wish can have "
        <i>"9–11, after 2, before 12, morning, match court, with someone, left-hander"</i>
        " or " <i>"rest"</i>", and replaces that player’s earlier wish."
        " To put a match after the one above, begin it with " <i>"followed by"</i> " or "
        <i>"not before 15:00"</i>"."
      </p>
      <div class="sides">
        <textarea
          aria-label="Matches and wishes"
          autofocus
          spellcheck="false"
          placeholder={examples(desk.week.today)}
          value={edit @text}
        ></textarea>
        <ul class="ruled readings" aria-label="How each line is read">
          for line in @lines.sorted_by(it => it.entry() is not none) { <Reading line={line}/> }
          if @lines.is_empty() {
            <li class="note">"Each line is read back here as you type."</li>
          }
        </ul>
      </div>
      <footer>
        if desk.week.is_invented {
          <button type="button" class="apart" on.click={paste_invented()}>
            "Paste an invented evening"
          </button>
        }
        <button type="button" on.click={@is_open = false}>"Close"</button>
        <button class="primary" disabled={@entries.is_empty()}>
          "Enter {@entries.size.with_noun("line", "lines")}"
        </button>
      </footer>
    </form>
  </dialog.Dialog>
}

view Reading(line: Line) {
  match line.reading {
    :understood(entry) => <li>{entry_text(entry)}</li>
    :refused(why) => <li class="gain"><b>"Line {line.number}: "</b>{why}</li>
  }
}

fn examples(day: Day) -> Text {
  conditions = day.schedule.conditions
  (some((a, b)), some(court)) =
    (conditions.draw.due_matches().first(), conditions.courts.first()) else return ""
  (first, second) = (day.short_name(a), day.short_name(b))
  "12:30 {court.name}: {first} v {second}\n{first}: 9-11, match court\n{second}: left-hander"
}
