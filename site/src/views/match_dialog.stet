// One match: when and where it's played, and who won.
import widgets/dialog
import ../desk
import ../rules/clock { read_time, time_text }
import ../rules/players { Name }
import ../rules/sessions { Match }
import ../rules/week { weekday }
import ../rules/wording { listing_objection_text }
import ../rules/matches/order_of_play { could_follow }

var opened: (Name, Name)? = none

live conditions = desk.day.schedule.conditions

pub fn open(a: Str, b: Str) { @opened = (a, b) }

fn close() { @opened = none }

pub view MatchDialog() {
  (a, b) = @opened else return

  <dialog.Dialog aria-label="Match" on.close={close()}>
    <h2>{a} <i>" v "</i> {b}</h2>
    if @conditions.draw.winner_of(a, b) is some(winner) {
      <Decided winner={winner} loser={if winner == a { b } else { a }}/>
    } else {
      <Listing a={a} b={b}/>
      <Result a={a} b={b}/>
    }
    <footer><button on.click={close()}>"Close"</button></footer>
  </dialog.Dialog>
}

view Listing(a: Str, b: Str) {
  live listed = @conditions.match_between(a, b)

  var court = @listed?.court else @conditions.courts.first()?.name else ""
  var start = @listed.map(game => time_text(game.start)) else "11:00"
  var ahead_title =
    @conditions.matches.first_where(it => @listed?.is_behind(it) == true).map(title) else ""
  var not_before = @listed?.follows?.not_before.map(time_text) else ""
  var problem = ""

  live choices = could_follow(@conditions.matches, a, b)
  live ahead = @choices.first_where(it => title(it) == @ahead_title)
  live draft: Match? = if @ahead is some(ahead) {
    time = read_time(@not_before)
    if time is none and not @not_before.is_blank() { none } else { Match.after(ahead, a, b, time) }
  } else {
    read_time(@start).map(time => Match { first: a, second: b, court: @court, start: time })
  }

  fn save() {
    game = copy @draft else {
      @problem = "Write the time like 11:00."
      return
    }

    desk.day.schedule.check_listing(game) catch objection {
      @problem = listing_objection_text(objection, desk.day)
      return
    }

    if desk.change(day => day.enter([:listing(game)])) { close() }
  }

  <form on.submit={save()}>
    <h3 class="eyebrow">"{weekday(desk.day)}’s order of play"</h3>
    if not @choices.is_empty() {
      <label>
        "Follows"
        <select value={edit @ahead_title}>
          <option value="">"No other match"</option>
          for game in @choices key game {
            <option value={title(game)}>
              "{title(game)}, {game.court}, {time_text(game.start)}"
            </option>
          }
        </select>
      </label>
    }
    if @ahead is none {
      <div class="pair">
        <label>
          "Court"
          <select value={edit @court}>
            for choice in @conditions.courts { <option value={choice.name}>{choice.name}</option> }
          </select>
        </label>
        <label>"Not before" <input value={edit @start}/></label>
      </div>
    } else {
      <label>
        "Not before" <input placeholder="As soon as that ends" value={edit @not_before}/>
      </label>
      if @draft is some(game) {
        <p class="note" role="status">"That’s {time_text(game.start)}, on {game.court}."</p>
      }
    }
    if @problem != "" { <p class="alert warning" role="alert">{@problem}</p> }
    <div class="row">
      <button class="primary">
        if @listed is none { "List the match" } else { "Move the match" }
      </button>
      if @listed is not none {
        <button type="button" on.click={if desk.change(day => day.unlist_match(a, b)) { close() }}>
          "Take it off"
        </button>
      }
    </div>
  </form>
}

fn title(game: Match) -> Text {
  "{desk.day.short_name(game.first)} v {desk.day.short_name(game.second)}"
}

view Result(a: Str, b: Str) {
  <section class="stack">
    <h3 class="eyebrow">"Result"</h3>
    <div class="pair"><WinnerButtons a={a} b={b} on.decide={close()}/></div>
    if @conditions.match_between(a, b) is some(game) and game.start > desk.day.schedule.now {
      <p class="note">
        "A result sets the clock to {time_text(game.start)}. For a walkover, take the match off first."
      </p>
    }
  </section>
}

pub view WinnerButtons(a: Str, b: Str, on.decide) {
  for (winner, loser) in [(a, b), (b, a)] key winner {
    <button on.click={if desk.change(day => day.record_result(winner, loser)) { on.decide() }}>
      "{desk.day.short_name(winner)} won"
    </button>
  }
}

view Decided(winner: Str, loser: Str) {
  <p>"{winner} won."</p>
  if @conditions.draw.can_take_back(loser) {
    <button on.click={desk.change(day => day.take_back_result(loser))}>
      "Take back the result"
    </button>
  } else {
    <p class="note">"To correct it, first take back the winner’s later results."</p>
  }
}
