// The day sheet, with a column for each court and the hours running down the page.
import ../desk
import ../selection
import ../rules/clock { Span, half_hour, hour, time_text }
import ../rules/day { Day }
import ../rules/sessions { Court, Match, Slot }
import ../rules/week { weekday }
import ../rules/planning/vacancies { free_slots }
import ./booking { Booking, Target }
import ./marks { Again }
import ./match_dialog

const courts_across_a_page = 5

pub view Sheet(day: Day) {
  live extent = day.schedule.conditions.extent()
  live placed =
    day.schedule.sessions.sum(session => session.players().count(it => session.counts_for(it)))

  <article class="sheet paper">
    <p class="eyebrow imprint">{desk.week.title}</p>
    <header>
      <h2>"{weekday(day)}’s practice"</h2>
      <p class="tally">"{@placed} of {day.queue().size.with_noun("request", "requests")} placed"</p>
    </header>
    <div class="courts">
      for i, courts in day.schedule.conditions.courts.chunks(courts_across_a_page) key i {
        <div class="leaf">
          <Hours extent={@extent}/>
          for court in courts {
            <CourtColumn day={day} court={court} extent={@extent}/>
          }
        </div>
      }
    </div>
    <footer>
      <span><b class="hand">"L"</b>" left-hander"</span>
      <span><i>"11:00"</i>" warming up for a match then"</span>
      <span><Again/>" second warm-up"</span>
      <span><b class="gain">"+3"</b>" credit earned"</span>
      <span><b class="spend">"−4"</b>" credit spent"</span>
      <span class="pin-mark">"pinned"</span>
    </footer>
  </article>
}

view Hours(extent: Span) {
  <div class="hours" aria-hidden="true">
    <header></header>
    for time in extent.from / hour..extent.until / hour { <div>{time_text(time * hour)}</div> }
  </div>
}

view CourtColumn(day: Day, court: Court, extent: Span) {
  live sessions = day.schedule.sessions
    .filter(it => it.slot.court == court.name)
    .sorted_by(it => it.slot.span.from)

  <section class="court" aria-label={court.name}>
    <header>
      <h3>{court.name}</h3>
      <p class="eyebrow">{court.kind.label}</p>
    </header>
    <div class="lane" style.--minutes={extent.length()}>
      <Band class="open" span={court.hours} extent={extent}/>
      for i, closure in day.schedule.conditions.closures.filter(it => it.court == court.name)
          key i {
        <Band class="wet" span={closure.span} extent={extent}>
          <Closure closure={closure} now={day.schedule.now}/>
        </Band>
      }
      for spell in day.schedule.conditions.spells_on(court.name) {
        <Band class="match" span={spell.span} extent={extent}>
          for game in spell.matches key game { <MatchCard day={day} game={game}/> }
        </Band>
      }
      if selection.trial is none {
        <FreeTimes day={day} court={court.name} extent={extent}/>
      }
      for session in @sessions {
        <Band class="session" span={session.slot.span} extent={extent}>
          <Booking day={day} session={session}/>
        </Band>
      }
      if extent.from < day.schedule.now < extent.until {
        <Band
          class="past"
          span={Span { from: extent.from, until: day.schedule.now }}
          extent={extent}
        />
      }
    </div>
  </section>
}

// The places where whatever has been picked up could be put down.
view FreeTimes(day: Day, court: Str, extent: Span) {
  held = selection.held else return
  free = free_slots(day.schedule.conditions, day.schedule.now, day.schedule.sessions)

  for slot in free.filter(it => it.court == court and it.span.length() == half_hour) key slot {
    <Band span={slot.span} extent={extent}>
      <Target
        class="free"
        move={held.onto_time(court, slot.span.from)}
        aria-label="Move to {court} at {time_text(slot.span.from)}"
      >
        "Free at {time_text(slot.span.from)}"
      </Target>
    </Band>
  }
}

// A box that covers a span of time in a court's column.
view Band(span: Span, extent: Span, children: view(), ...div) {
  <div style.--from={span.from - extent.from} style.--minutes={span.length()} ...>children()</div>
}

view Closure(closure: Slot, now: Int) {
  <span>"Wet until {time_text(closure.span.until)}"</span>
  if closure.span.until > now {
    <button
      class="link screen-only"
      aria-label="Reopen {closure.court}"
      on.click={desk.change(day => day.reopen_court(closure.court))}
    >
      "Reopen"
    </button>
  }
}

view MatchCard(day: Day, game: Match) {
  live winner = day.schedule.conditions.draw.winner_of(game.first, game.second)

  (upper, lower) = if @winner == game.second {
    (game.second, game.first)
  } else {
    (game.first, game.second)
  }

  <button
    class="plain"
    disabled={not desk.is_open}
    on.click={match_dialog.open(game.first, game.second)}
  >
    <span class="eyebrow">"Match, {time_text(game.start)}"</span>
    <span>
      {day.short_name(upper)}
      <i>
        if @winner is none { " v " } else { " beat " }
      </i>
      {day.short_name(lower)}
    </span>
    if @winner is none and game.suspension is some(suspension) {
      <small class="suspended">
        if day.schedule.now < suspension.until {
          "Suspended until "
        } else {
          "Suspended, and resumed at "
        }
        {time_text(suspension.until)}
      </small>
    }
    if game.follows is some(link) {
      <small class="follows">
        "Follows {day.short_name(link.first)} v {day.short_name(link.second)}"
        if link.not_before is some(time) { ", not before {time_text(time)}" }
      </small>
    }
  </button>
}
