// One match: when and where it's played, and who won.
import widgets/dialog
import ../desk
import ../rules/clock { read_time, time_text }
import ../rules/paste { check_match }
import ../rules/players { Name }
import ../rules/sessions { Match }
import ../rules/week { weekday }

var opened: (Name, Name)? = none

live conditions = desk.day.schedule.conditions

pub fn open(a: Str, b: Str) { @opened = (a, b) }

fn close() { @opened = none }

pub view MatchDialog() {
  (a, b) = @opened else return

  <dialog.Dialog aria-label="Match" on.close={close()}>
    <h2>{a} <i>" v "</i> {b}</h2>
    if @conditions.draw.winner_of(a, b) is some(winner) {
      <Decided winner={winner} loser={if winner == a { b } else { a }}/>
    } else {
      <Listing a={a} b={b}/>
      <Result a={a} b={b}/>
    }
    <footer><button on.click={close()}>"Close"</button></footer>
  </dialog.Dialog>
}

view Listing(a: Str, b: Str) {
  live listed = @conditions.match_between(a, b)

  var court = @listed?.court else @conditions.courts.first()?.name else ""
  var start = @listed.map(game => time_text(game.start)) else "11:00"
  var problem = ""

  fn save() {
    time = read_time(@start) else {
      @problem = "Write the time like 11:00."
      return
    }

    game = Match { first: a, second: b, court: @court, start: time }
    check_match(desk.day, game) catch unreadable {
      @problem = unreadable.why
      return
    }

    if desk.change(day => day.enter([:listing(game)])) { close() }
  }

  <form on.submit={save()}>
    <h3 class="eyebrow">"{weekday(desk.day)}’s order of play"</h3>
    <div class="pair">
      <label>
        "Court"
        <select value={edit @court}>
          for choice in @conditions.courts { <option value={choice.name}>{choice.name}</option> }
        </select>
      </label>
      <label>"Not before" <input value={edit @start}/></label>
    </div>
    if @problem != "" { <p class="alert warning" role="alert">{@problem}</p> }
    <div class="row">
      <button class="primary">
        if @listed is none { "List the match" } else { "Move the match" }
      </button>
      if @listed is not none {
        <button type="button" on.click={if desk.change(day => day.unlist_match(a, b)) { close() }}>
          "Take it off"
        </button>
      }
    </div>
  </form>
}

view Result(a: Str, b: Str) {
  <section class="stack">
    <h3 class="eyebrow">"Result"</h3>
    <div class="pair"><WinnerButtons a={a} b={b} on.decide={close()}/></div>
    if @conditions.match_between(a, b) is some(game) and game.start > desk.day.schedule.now {
      <p class="note">
        "A result sets the clock to {time_text(game.start)}. For a walkover, take the match off first."
      </p>
    }
  </section>
}

pub view WinnerButtons(a: Str, b: Str, on.decide) {
  for (winner, loser) in [(a, b), (b, a)] key winner {
    <button on.click={if desk.change(day => day.record_result(winner, loser)) { on.decide() }}>
      "{desk.day.short_name(winner)} won"
    </button>
  }
}

view Decided(winner: Str, loser: Str) {
  <p>"{winner} won."</p>
  if @conditions.draw.can_take_back(loser) {
    <button on.click={desk.change(day => day.take_back_result(loser))}>
      "Take back the result"
    </button>
  } else {
    <p class="note">"To correct it, first take back the winner’s later results."</p>
  }
}
