// Every player in one table, with their place in the queue, their wish and their credit.
import fields { Fields }
import icons { Icon }
import extra/data_table { column }
import ../desk
import ../rules/day { Day }
import ../rules/players { Name }
import ../rules/week { weekday }
import ../rules/wording { wish_text }
import ./account { PlayerLink }
import ./marks { Change, Hand }
import ./wish_dialog { WishDialog }

data Row {
  place: Int?,
  name: Name,
  credit: Int,
  wish: Text,
  session: Text,
  change: Int,
  closing: Int,
}

pub Row is Fields

fn rows_of(day: Day) -> List<Row> {
  queue = day.queue().map(request => request.name)
  day.names().map(name => {
    (position, statement) = (queue.find(name), day.statement_of(name))
    Row {
      place: position.map(it => it + 1),
      name,
      credit: statement.opening,
      wish: asked_for(day, name),
      session: given(day, name) else if position is none { "" } else { "No court" },
      change: statement.change(),
      closing: statement.closing(),
    }
  })
}

fn given(day: Day, name: Str) -> Text? {
  first = (try day.schedule.session_of(name)).slot.text()
  later = day.schedule.second_session_of(name) else return first
  "{first}, then {later.slot.text()}"
}

fn asked_for(day: Day, name: Str) -> Text {
  var parts = List<Text>()
  if day.request_of(name)?.is_warm_up() == true { parts.push("warm-up") }
  if day.wishes.get(name) is some(wish) { parts.push(wish_text(wish)) }
  parts.join(", ")
}

pub view Roster() {
  var editing: Name? = none
  live columns = [
    column("name", "Player"),
    column("place", "Queue", width: 96),
    column("credit", "Credit", width: 96),
    column("wish", "Wish", cell_class: "wrap"),
    column("session", "Session", cell_class: "wrap"),
    column("change", "This day", width: 104),
    column("closing", "Carried forward", width: 152),
    data_table.actions_column("Edit"),
  ]
  live rows = rows_of(desk.day)
  live table =
    data_table.table(@rows, row => row.name, @columns, default_sort: "place", is_paged: false)

  <article class="paper stack roster">
    <header class="row spread">
      <h2>"{weekday(desk.day)}’s queue"</h2>
      <data_table.Search table={@table}/>
    </header>
    <data_table.Table table={@table} label="Players" style.max-height="max(24rem, 100dvh - 16rem)">
      view cell(row, field) {
        match field {
          "name" => <span><PlayerLink name={row.name}/><Hand day={desk.day} name={row.name}/></span>
          "change" => <Change credit={row.change}/>
          "actions" => if desk.is_open and not desk.day.has_hit(row.name) {
            <button
              class="icon ghost small"
              aria-label="Edit the wish of {row.name}"
              data-tip="Edit wish"
              on.click={@editing = row.name}
            >
              <Icon name={icons.pencil}/>
            </button>
          }
          else => "{@table.cell_text(row, field)}"
        }
      }
    </data_table.Table>
  </article>
  if @editing is some(name) { <WishDialog name={name} on.close={@editing = none}/> }
}
