// The notice that the desk prints for the coaches.
import ../rules/clock { time_text }
import ../rules/accounts/credit { Hardship, dawn_ends, match_court_price }
import ./marks { Change }

pub view HouseRules() {
  <article class="paper">
    <h2>"How the courts are shared"</h2>
    <Method/>
    <Delays/>
    <Withdrawals/>
    <Tariff/>
    <Guarantees/>
  </article>
}

view Method() {
  <section>
    <h3 class="eyebrow">"The method"</h3>
    <p>
      "Each player gets one session a day: half an hour to warm up for a match, or else an hour of practice. Only a delay brings a second."
    </p>
    <p>
      <b>"The queue"</b>
      " is in order of the credit that players bring from earlier days. Ties go by a lot, which changes daily."
    </p>
    <p>
      <b>"Warm-ups come before any wish."</b>
      " The sheet holds as many as could fit around the pins and the sessions that have begun, two players to a half hour. A choice is barred only if it would cost one, and the account then says so. If they don’t all fit, the queue decides."
    </p>
    <p>
      <b>"Some pairs are settled first:"</b>
      " players who ask for each other, then a left-hander for anyone about to face one, then for anyone who asks for one, then other requests whose hours agree. Such a pair picks at the earlier of its two turns. A player passes up a match court only for a partner whom they want, or who is about to face a left-hander. A wish that the picker doesn’t return keeps nobody who asked for a match court from the place beside her."
    </p>
    <p>
      <b>"Then there are three rounds,"</b>
      " for match courts, warm-ups and practice. In each, players go in queue order, and take the best slot that’s left, with the partner whom it suits best. Any second warm-ups have a round of their own, before practice."
    </p>
    <p>
      <b>"Dawn is the last choice,"</b>
      " unless the courts have no later slot in a player’s hours. Then she gets it as she would any other hour, and it earns as ever. A pair that’s settled first goes at dawn if one asks for it and the other’s hours allow."
    </p>
  </section>
}

view Delays() {
  <section>
    <h3 class="eyebrow">"Rain and delays"</h3>
    <p>
      <b>"A match that follows another"</b>
      " starts when that one ends, after 90 minutes, but no sooner than its “not before”. It moves with the match ahead."
    </p>
    <p>
      <b>"Rain puts matches back."</b>
      " One that’s due starts when the court reopens, and one that’s under way gets the rest of its time then. Later ones go back just enough, in order, and a session in their way is lost to rain. Reopening early brings none forward, and one that couldn’t start before midnight is taken off."
    </p>
    <p>
      <b>"A delay brings a fresh warm-up,"</b>
      " if on the day a match is put back to more than three hours after its player’s session ends. If that hasn’t begun, she picks again, unless it’s pinned. If it has, she’s down for a second warm-up. Nobody gets a third."
    </p>
    <p>
      <b>"A second warm-up"</b>
      " is half an hour, ending between three hours and half an hour before the match. Wishes don’t apply, and it earns and costs nothing, even if it’s missed or rained off. Each player in queue order gets one if it fits with all the first warm-ups and the second ones ahead of her, and unpinned practice gives way. One that’s pinned stays, even if a first warm-up then has no room. Pinned or not, it goes if the match is taken off, or is brought within three hours of her first session’s end."
    </p>
  </section>
}

view Withdrawals() {
  <section>
    <h3 class="eyebrow">"Withdrawals"</h3>
    <p>
      <b>"A player can withdraw"</b>
      " if she has neither won nor lost a match, and isn’t listed for one whose start has passed. A bye isn’t a win. She becomes one of the other players, as if her match were taken off. She may still ask for a court, and may come in again."
    </p>
    <p>
      <b>"The newcomer"</b>
      " is one of the other players, and can’t be someone who has lost in this draw. She takes the line, and any listed match with its court and time. She’s down for a warm-up like anyone with a match, and her opponent keeps any second warm-up."
    </p>
    <p>
      <b>"Each keeps her own"</b>
      " credit, hand, seed and wish. Sessions that haven’t begun are credited as if the newcomer had been in the morning’s draw. Closed days still show the old one."
    </p>
  </section>
}

view Tariff() {
  <section>
    <h3 class="eyebrow">"Credit"</h3>
    <ul class="ruled tariff">
      for hardship in Hardship.all {
        <li class="spread">"{hardship.label} " <Change credit={hardship.credit}/></li>
      }
      <li class="spread">"A match court, if asked for " <Change credit={-match_court_price}/></li>
    </ul>
    <p class="note">
      "Dawn is any start before {time_text(dawn_ends)}. Nobody pays more than they have."
    </p>
    <p class="note">
      "Two kinds of wish earn nothing: hours in which no court is open for a whole session that the player could use, and a partner who could be her next opponent by the morning’s draw. Hours that are only taken or wet still earn."
    </p>
  </section>
}

view Guarantees() {
  <section>
    <h3 class="eyebrow">"What always holds"</h3>
    <p>"Seeding counts for nothing."</p>
    <p>
      "No player or court is booked twice, and nobody is paired with a player whom they could meet next."
    </p>
    <p>"A warm-up is booked to end at least half an hour before the match."</p>
    <p>
      "Rain leaves finished sessions alone, and dry pins too, unless a delayed match needs the court. A lost session is credited once, however often it’s moved."
    </p>
    <p>
      "On the day, a player keeps her court and time if her partner leaves, even for a match, or if her session meets her new wish. Unless the desk replans, she picks again only for a wish that it doesn’t meet, a delay, a change to the draw, her match or her court, or to fit in another warm-up. Whoever has a first warm-up keeps one."
    </p>
    <p>
      "Once a session has begun, what it earns and costs is fixed. Only rain that cuts into it changes that. Its account goes by the draw, matches and courts as they stood then."
    </p>
    <p>
      "A replacement changes one line of the draw, and no result, and no match’s court or time. Nobody is in the draw twice, and nobody’s credit passes to someone else."
    </p>
    <p>"The desk can overrule the queue by hand, and the accounts then say so."</p>
  </section>
}
