import ../desk
import ../selection
import ../rules/clock { time_text }
import ../rules/day { Day }
import ../rules/wording { ordinal, reason_text }
import ../rules/planning/unplaced { Unplaced, unplaced, without_second_warm_up }
import ./account { PlayerLink }
import ./marks { Again, Change }

// The players who have no court, each with the reason.
pub view Waiting(day: Day) {
  live players = unplaced(day)
  live still_owed =
    without_second_warm_up(day.schedule).sorted_by(it => day.place_of(it.name) else 0)

  <section class="waiting">
    <h2 class="eyebrow">"Without a court"</h2>
    if @players.is_empty() and @still_owed.is_empty() {
      <p class="note">"Nobody who asked is without a court."</p>
    }
    <ul class="ruled">
      for player in @still_owed { <WithoutSecondWarmUp day={day} player={player}/> }
      for player in @players {
        <li>
          <div class="spread">
            <PlayerLink name={player.name}/>
            <Change credit={day.statement_of(player.name).change()}/>
          </div>
          <p class="note">"{reason_text(player.reason)} {standing(day, player.name)}"</p>
          if desk.is_open and selection.held is none { <FindPlace name={player.name}/> }
        </li>
      }
    </ul>
  </section>
}

view WithoutSecondWarmUp(day: Day, player: Unplaced) {
  <li>
    <div class="spread"><PlayerLink name={player.name}/><Again/></div>
    <p class="note">
      "No second warm-up. {reason_text(player.reason)} {standing(day, player.name)}"
    </p>
    if desk.is_open and selection.held is none {
      <div class="row screen-only">
        <FindPlace name={player.name}/>
        <button
          class="link note"
          aria-label="Decline for {player.name}"
          on.click={desk.change(today => today.decline_second_warm_up(player.name))}
        >
          "Decline"
        </button>
      </div>
    }
  </li>
}

view FindPlace(name: Str) {
  <button
    class="link note screen-only"
    aria-label="Find a place for {name}"
    on.click={selection.pick_up(:player(name))}
  >
    "Find a place"
  </button>
}

fn standing(day: Day, name: Str) -> Text {
  conditions = day.schedule.conditions
  next = if day.schedule.second_warm_up_of(name) is some(owed) {
    conditions.delayed_match(owed)
  } else {
    conditions.match_of(name)
  }

  if next is some(game) { return "Plays at {time_text(game.start)}." }

  place = day.place_of(name) else return ""
  "{ordinal(place)} in the queue, with {day.credit_of(name)} credit."
}
