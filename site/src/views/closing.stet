// The end of a day: the last results, and who is owed what.
import widgets/dialog
import ../desk
import ../rules/clock { time_text }
import ../rules/day { Day }
import ../rules/sessions { Match }
import ../rules/week { weekday, weekdays }
import ../sample/sample { invent_results }
import ./account { PlayerLink }
import ./match_dialog { WinnerButtons }

const creditors_shown = 8

pub view ClosingDialog(on.close, on.finish) {
  live today = desk.week.today
  live matches = @today.schedule.conditions.matches.sorted_by(game => game.start)
  live has_undecided =
    @matches.any(it => @today.schedule.conditions.draw.is_due(it.first, it.second))

  fn close_day() {
    var week = copy desk.week
    week.close_day()
    desk.set_week(week)
    on.finish()
  }

  <dialog.Dialog aria-label="Close the day" on.close={on.close()}>
    <h2>"The end of {weekday(@today)}"</h2>
    <p class="note">
      "Every session on the sheet counts as played, and its credit is carried forward."
      if @has_undecided { " A match with no result stays in the draw." }
    </p>
    <ul class="ruled results">
      for game in @matches key game { <li><Outcome game={game}/></li> }
    </ul>
    <footer>
      if desk.week.is_invented {
        <button
          class="apart"
          disabled={not @has_undecided}
          on.click={desk.change(day => invent_results(edit day))}
        >
          "Invent the results"
        </button>
      }
      <button autofocus on.click={on.close()}>"Not yet"</button>
      <button class="primary" on.click={close_day()}>
        if weekdays.get(@today.number + 1) is some(next) { "Plan {next}" } else { "End the week" }
      </button>
    </footer>
  </dialog.Dialog>
}

view Outcome(game: Match) {
  <div class="result">
    <span class="note">{time_text(game.start)}</span>
    if desk.day.schedule.conditions.draw.winner_of(game.first, game.second) is some(winner) {
      <span class="decided">"{winner} beat {game.opponent_of(winner)}"</span>
    } else {
      <WinnerButtons a={game.first} b={game.second}/>
    }
  </div>
}

pub view Creditors(day: Day) {
  live balances = day.names()
    .map(name => (name, day.statement_of(name).closing()))
    .filter(it => it.1 > 0)
    .sorted_by(it => -it.1)

  (_, most) = @balances.first() else return

  <section class="creditors screen-only">
    <h2 class="eyebrow">"Most credit after {weekday(day)}"</h2>
    <ul class="ruled">
      for (name, credit) in @balances[..min(@balances.size, creditors_shown)] key name {
        <li class="spread">
          <PlayerLink name={name}/>
          <span class="meter" style.width="{credit * 28 / most}%"></span>
          <b>" {credit}"</b>
        </li>
      }
    </ul>
  </section>
}
