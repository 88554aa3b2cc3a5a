// The notice that the desk prints for the coaches.
import ../rules/clock { time_text }
import ../rules/credit { Hardship, dawn_ends, match_court_price }
import ./marks { Change }

pub view HouseRules() {
  <article class="paper">
    <h2>"How the courts are shared"</h2>
    <Method/>
    <Tariff/>
    <Guarantees/>
  </article>
}

view Method() {
  <section>
    <h3 class="eyebrow">"The method"</h3>
    <p>
      "Each player gets one session a day: half an hour to warm up for a match, or else an hour of practice."
    </p>
    <p>
      <b>"The queue"</b>
      " is in order of the credit that players bring from earlier days. Ties go by a lot, which changes daily."
    </p>
    <p>
      <b>"Warm-ups come before any wish."</b>
      " The sheet holds as many as could fit around the pins and the sessions that have begun, two players to a half hour. A choice is barred only if it would cost one, and the account then says so. If they don’t all fit, the queue decides."
    </p>
    <p>
      <b>"Some pairs are settled first:"</b>
      " players who ask for each other, then a left-hander for anyone about to face one, then for anyone who asks for one, then other requests whose hours agree. Such a pair picks at the earlier of its two turns. A player passes up a match court only for a partner whom they want, or who is about to face a left-hander. A wish that the picker doesn’t return keeps nobody who asked for a match court from the place beside her."
    </p>
    <p>
      <b>"Then there are three rounds,"</b>
      " for match courts, warm-ups and practice. In each, players go in queue order, and take the best slot that’s left, with the partner whom it suits best."
    </p>
  </section>
}

view Tariff() {
  <section>
    <h3 class="eyebrow">"Credit"</h3>
    <ul class="ruled tariff">
      for hardship in Hardship.all {
        <li class="spread">"{hardship.label} " <Change credit={hardship.credit}/></li>
      }
      <li class="spread">"A match court, if asked for " <Change credit={-match_court_price}/></li>
    </ul>
    <p class="note">
      "Dawn is any start before {time_text(dawn_ends)}. Nobody pays more than they have."
    </p>
    <p class="note">
      "Two kinds of wish earn nothing: hours in which no court is open for a whole session that the player could use, and a partner who could be her next opponent by the morning’s draw. Hours that are only taken or wet still earn."
    </p>
  </section>
}

view Guarantees() {
  <section>
    <h3 class="eyebrow">"What always holds"</h3>
    <p>"Seeding counts for nothing."</p>
    <p>
      "No player or court is booked twice, and nobody is paired with a player whom they could meet next."
    </p>
    <p>"A warm-up is booked to end at least half an hour before the match."</p>
    <p>
      "Rain leaves finished sessions and dry pins alone. A lost session is credited once, however often it’s moved."
    </p>
    <p>
      "On the day, an unpinned session is moved or shortened only to fit in another warm-up, and whoever has a warm-up keeps one, unless the desk replans."
    </p>
    <p>
      "Once a session has begun, what it earns and costs is fixed. Only rain that cuts into it changes that."
    </p>
    <p>"The desk can overrule the queue by hand, and the accounts then say so."</p>
  </section>
}
