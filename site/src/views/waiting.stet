import ../desk
import ../selection
import ../rules/clock { time_text }
import ../rules/day { Day }
import ../rules/unplaced { unplaced }
import ../rules/wording { ordinal, reason_text }
import ./account { PlayerLink }
import ./marks { Change }

// The players who have no court, each with the reason.
pub view Waiting(day: Day) {
  live players = unplaced(day)

  <section class="waiting">
    <h2 class="eyebrow">"Without a court"</h2>
    if @players.is_empty() { <p class="note">"Nobody who asked is without a court."</p> }
    <ul class="ruled">
      for player in @players {
        <li>
          <div class="spread">
            <PlayerLink name={player.name}/>
            <Change credit={day.statement_of(player.name).change()}/>
          </div>
          <p class="note">"{reason_text(player.reason)} {standing(day, player.name)}"</p>
          if desk.is_open and selection.held is none {
            <button
              class="link note screen-only"
              aria-label="Find a place for {player.name}"
              on.click={selection.pick_up(:player(player.name))}
            >
              "Find a place"
            </button>
          }
        </li>
      }
    </ul>
  </section>
}

fn standing(day: Day, name: Str) -> Text {
  if day.schedule.conditions.match_of(name) is some(game) {
    return "Plays at {time_text(game.start)}."
  }

  place = day.place_of(name) else return ""
  "{ordinal(place)} in the queue, with {day.credit_of(name)} credit."
}
