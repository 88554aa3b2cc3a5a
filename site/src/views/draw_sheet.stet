import ../desk
import ../rules/clock { time_text }
import ../rules/players { Name }
import ../rules/draw/bracket { Side, Tie, stages }
import ./marks { Hand }
import ./match_dialog

pub view DrawSheet() {
  <article class="paper stack">
    <header class="row spread">
      <h2>"The draw"</h2>
      if desk.is_open {
        <p class="note screen-only">"Choose a match to give it a time, or to record its result."</p>
      }
    </header>
    <div class="bracket">
      for stage in stages(desk.day.schedule.conditions.draw) {
        <section aria-label={stage.title}>
          <h3 class="eyebrow">{stage.title}</h3>
          for i, tie in stage.ties key i { <div class="branch"><TieBox tie={tie}/></div> }
        </section>
      }
    </div>
  </article>
}

view TieBox(tie: Tie) {
  live conditions = desk.day.schedule.conditions

  if (tie.upper, tie.lower) is (:player(a), :player(b)) {
    winner = @conditions.draw.winner_of(a, b)
    <button
      class="plain tie"
      aria-label="{a} v {b}"
      disabled={not desk.is_open}
      on.click={match_dialog.open(a, b)}
    >
      <Line side={tie.upper} winner={winner}/>
      <Line side={tie.lower} winner={winner}/>
      if winner is none and @conditions.match_between(a, b) is some(game) {
        <span class="start">{time_text(game.start)}</span>
      }
    </button>
  } else {
    <div class="tie"><Line side={tie.upper}/><Line side={tie.lower}/></div>
  }
}

view Line(side: Side, winner: Name? = none) {
  match side {
    :player(name) => <span
      class="line"
      class.won={winner == name}
      class.lost={winner is not none and winner != name}
    >
      {name}
      <Hand day={desk.day} name={name}/>
      if desk.day.players.first_where(it => it.name == name)?.seed is some(seed) {
        <small>" [{seed}]"</small>
      }
    </span>
    :bye => <span class="line lost"><i>"Bye"</i></span>
    :undecided => <span class="line"></span>
  }
}
