// The small marks that follow a player's name all over the page.
import ../rules/day { Day }
import ../rules/players { is_left_handed }
import ../rules/wording { signed }

pub view Hand(day: Day, name: Str) {
  if is_left_handed(day.players, name) { <abbr class="hand" title="Left-hander">" L"</abbr> }
}

pub view Again() { <abbr class="again" title="Second warm-up">"2nd"</abbr> }

pub view Change(credit: Int) {
  <b class.gain={credit > 0} class.spend={credit < 0} class.nil={credit == 0}>{signed(credit)}</b>
}
