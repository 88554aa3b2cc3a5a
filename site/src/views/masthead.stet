import icons { Icon }
import ../desk
import ../rules/week { weekdays }
import ./account { AccountSearch }
import ./tournament { TournamentMenu }

pub view Masthead() {
  <header class="screen-only">
    <hgroup>
      <p class="eyebrow">
        "Practice desk" if desk.week.is_invented { " · invented week" }
      </p>
      <h1>{desk.week.title}</h1>
    </hgroup>
    <nav aria-label="Days">
      for number, name in weekdays key number {
        <button
          class="plain"
          aria-label={name}
          aria-pressed={number == desk.day.number}
          disabled={number > desk.week.today.number}
          on.click={desk.show_day(number)}
        >
          {name.first_bytes(3)}
        </button>
      }
    </nav>
    <div class="tools">
      <AccountSearch/>
      <button
        class="icon ghost"
        aria-label="Undo"
        data-tip="Undo"
        disabled={not desk.can_undo}
        on.click={desk.undo()}
      >
        <Icon name={icons.undo_2}/>
      </button>
      <button
        class="icon ghost"
        aria-label="Redo"
        data-tip="Redo"
        disabled={not desk.can_redo}
        on.click={desk.redo()}
      >
        <Icon name={icons.redo_2}/>
      </button>
      <TournamentMenu/>
    </div>
  </header>
}
