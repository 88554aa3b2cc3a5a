# Reviews

## 2027-01-08, at 2ccaedb

Tried on the page: corrected and odd pastes, a draw from a spreadsheet, odd names, replacements,
rain, accounts read before and after a change, a closed Sunday, two tabs at once, full storage, a
saved week cut short, and 600 random presses. With 192 players on 18 courts, a paste, a move, an
account and rain each took a few seconds at most in Chromium. I also played 5,000 generated days of
24 players and 90 steps through the rules. They had no panic, double booking, pair of opponents or
late second warm-up, and nothing but rain changed the credit for a session that had begun.

Unless a case says otherwise, it starts a new tournament. The draw is Ada Ash, Bea Bly (left-handed),
Cat Coe, Dee Day, Eve Elm, Fay Fox, Gil Gow and Hal Hay. The others are Ivy Ince (left-handed) and
Joy Jay. The courts are "Center, match, 9-10" and "Near, practice, 8-18".

### Bugs, worst first

**1. Correcting typos in a paste can put a match on the wrong court, at the wrong time.**

- Input: paste these lines and press *Enter 1 line*. Correct the two names in the lines that are
  left in the box, and press *Enter 2 lines*.

      11:00 Center: Ash v Blyy
      14:00 Near: Coe v Day
      followed by Elm v Foxx

- Right: Elm v Fox follows Coe v Day, on Near at 15:30, as it does if the typos are corrected first.
  That's the match that the desk wrote it under. A refusal would do too.
- Seen: Elm v Fox is listed on Center at 12:30, and follows Ash v Bly. The line is read back that
  way, but nothing warns that it now follows another match.

**2. A bye that's pasted from a spreadsheet becomes a player, and next opponents are paired.**

- Input: paste a draw from two columns, name and seed, so that an empty seed leaves a tab at the end
  of its line: `Ada Ash⇥1`, `Bye⇥`, `Cat Coe⇥`, `Dee Day⇥2`. Then paste "Ash: with Coe" and
  "Coe: with Ash".
- Right: Ash has a bye, as she does without the tab. The other lines are read with theirs. She next
  plays Coe or Day, so SPEC.md rules out pairing her with Coe.
- Seen: the draw is accepted with a player called Bye, and offers the match "Ada Ash v Bye". Ash and
  Coe hit together on Near at 08:00. A draw with two such byes is refused with "Bye is listed twice."

**3. An account gives a false explanation for a session that's over.** README.md says that once a
session has begun, its account goes by the matches and courts as they stood then. The figures do,
but the words that a coach is shown don't.

- Input: paste "11:00 Center: Ash v Bly", "Ash: with Coe", "Coe: with Elm" and "Elm: with Coe". Close
  Monday, recording that Ash won, and open Ash's account.
- Right: Monday still says "Coe is with Elm. Coe asked for Elm.", as it did before the result. The
  draw allowed the pair that morning.
- Seen: "Coe could be the next opponent, so they can't hit together." Below it is "Not the partner
  asked for +1", which the House rules say such a wish doesn't earn.
- Input: the courts are "Center, match, 12-13" and "Near, practice, 7-8". Paste
  "9:00 Center: Coe v Day", "Jay: 12-13, with Ince" and "Ince: 12-13, with Jay". Set the clock to
  08:30, paste "17:00 Center: Coe v Day", and open Coe's account.
- Right: it names nobody under "Who got it", as before the delay. No better slot was in time for 09:00.
- Seen: under "Warm-up for 09:00", it says that Jay and Ince got her slot, on Center at 12:00–13:00.

### For the owner to decide

Each of these was seen, and may be deliberate.

- **Should the player with most credit be taken out of her hours to partner a warm-up?** Paste
  "Jay: 2-4, lefty" and close Monday, so that she's first in the queue. Paste
  "11:00 Center: Coe v Day", "Jay: 2-4" and "Ince: 2-4". Jay gets 08:00 with Coe, and Ince 09:00 with
  Day, while Near is empty all afternoon. With the match at 8:30 and Near open from 7, Jay got half an
  hour at dawn. She earns more credit, but it doesn't protect her. README.md mentions only that a
  partner can be placed ahead of her turn.
- **Should the opponent always keep her second warm-up?** The ticket says that she does. With Near
  open only 15-15:30, play the ticket's case 6, declining any second warm-up that Coe has. Jay's first
  warm-up takes Day's slot, and Day is listed without one.
- **Should a newcomer who practiced hours ago get a warm-up?** Jay hits 08:00–09:00, and at 12:00
  takes Coe's 17:00 match. She gets none, and the page says "Nobody who asked is without a court."
- **Should a long suspension bring a second warm-up?** An 11:00 match that rain stops from 11:30 to
  17:00 brings none, though one that's put back as far does.
- **Can a player withdraw from a match that began yesterday?** List Coe v Day for 11:00, and close
  Monday with no result. On Tuesday, Jay can replace Coe.
- **Should taking back a result put the clock back?** On the evening before, record a result for a
  15:00 match by mistake, and take it back. The clock stays at 15:00, so the morning counts as played.
  Only Undo mends that, and not after a reload.
- **Should wishes that had no chance earn?** With no match court, no left-hander hitting and Hay not
  asking, "Jay: with Hay, lefty, match court" earns 4 on top of a good slot. Asking for a court at
  18:00, when all have closed, earns 5.
- **Should a second loss to rain earn too?** Jay is rained off, is given a new session and loses that
  as well. She carries 5, the same as for one loss.
- **Should "7:30" after an afternoon match mean the evening?** It's read as 07:30, so
  "not before 7:30: Gow v Hay" is listed for 14:00, when the match ahead ends.
- **Should a saved week that can't be read be kept?** The page says so and shows the invented one, but
  the first change then overwrites the saved week.

## 2027-01-08, at c787946

This review looked where the one above didn't: whether a player gets the slot that she asked for,
what a change on the day does to those who are placed, correcting a result, looking back at a closed
day, printing, long and accented names, a phone's screen, and the invented week through to Sunday.
Each case below was seen in Chromium, and starts the same tournament as those above.

I also tried the proved rules on the built page, with 2,800 random steps in the invented week, and
checked what it saved after each. There was no double booking, pair of opponents, late warm-up,
changed past session or missing reason. In 4,000 generated days, nobody was left out while a slot
was free, and each day read back as it was saved. With 192 players on 22 courts, *Swap* took about a
second.

### Bugs, worst first

**4. On the day, a player loses her booked court to players who were waiting for one.** README.md
says that once the day has begun, changes only fill gaps. The House rules say that an unpinned
session is moved "only for a delay or to fit in another warm-up". Neither happens here.

- Input: the courts are "Center, match, 9-10" and "Near, practice, 14-15". Paste
  "Jay: 2-3, with Coe" and "Coe: 2-3, with Jay", who get Near at 14:00. Set the clock to 10:00, and
  paste "Elm" and "Gow", who get no court. Then paste "12:00 Center: Coe v Day".
- Right: Coe leaves the session, and Jay keeps Near at 14:00, as she would if Coe had dropped out.
  The match needs neither Jay nor that court.
- Seen: Gow and Elm have Near at 14:00, and Jay has no court. The only message is "1 line entered."
  Her account says that "Gow won the day’s lot", and not that she had the slot.
- Input: the same, but in place of the match, paste "Jay: afternoon, with Coe".
- Right: nothing moves, since her session is all that she now asks for.
- Seen: Gow takes her place beside Coe, and Jay has no court. The message is the same.

**5. A player who asks for a time before 08:00 is given another, though the court is empty then.**

- Input: the courts are "Center, match, 9-10" and "Near, practice, 7-18". Paste
  "Jay: 7-8, with Ince" and "Ince: 7-8, with Jay".
- Right: they get Near at 07:00. Both asked for it, it's open, and nobody else wants a court.
- Seen: they get 08:00–09:00, and *Replan* leaves them there. Jay's account says "1st of 2 in the
  queue" and "Outside the hours asked for +2", with no reason why.
- It's the same for a warm-up: with "11:00 Center: Coe v Day", "Coe: 7-8" gets 09:00. With the courts
  "Near, practice, 7-8" and "Park, practice, 16-18", "Jay: before 8" gets 16:00.

**6. A partner who is free all day is passed over, and the account says that she isn't free.**

- Input: paste "11:00 Center: Coe v Day", "Coe: 9-9:30, with Ince" and "Ince". Open Coe's account.
- Right: Coe warms up with Ince, as she does if she asks for "9-10". Half an hour is a whole warm-up,
  and Ince asked for any time. Failing that, the account gives a true reason.
- Seen: Coe is alone on Center at 09:00, and Ince hits with her opponent, Day, at 08:00. The account
  says "Ince isn't free in those hours."

**7. A button on a closed day's sheet reopens a court that's wet today.**

- Input: paste "23:00 Center: Ash v Bly", and close Near for rain from 23:00 until "25:00", which the
  form offers. Close Monday. On Tuesday, close Near from 09:00 until 12:00. Look back at Monday,
  which still shows *Reopen*, and press it.
- Right: a closed day has no such button, and Tuesday's Near stays closed until 12:00.
- Seen: the page goes to Tuesday, and its closure has gone.

### For the owner to decide

Each of these was seen, and may be deliberate.

- **Should a player who misses her hours get the nearest time?** She gets the earliest. "Jay: 2:15"
  or "Jay: 2-2:30" gets 08:00 with Near empty all day, and no credit for the miss. If two pairs ask
  for "2-3", one gets 08:00, though 13:00 and 15:00 are free.
- **Should a warm-up be ten hours before its match?** Paste "10:00 Center: Coe v Day" and
  "19:00 Center: Elm v Fox". Fox warms up at 08:30 and Elm at 09:00, with Near empty all afternoon.
  That earns nothing, though a delay that left a gap of over three hours would bring a new warm-up.
- **Should asking for a match court beat any amount of credit?** With only Center, Jay and Ince get
  no court on Monday, and bring 5 each. On Tuesday they ask for any court, while Elm and Gow, who have
  no credit, ask for a match court. Elm and Gow get it for nothing, and the other two miss out again.
- **Should the lot differ between tournaments?** It goes by the name and the weekday alone. Nobody has
  credit on a Monday, so with these ten players Bly is first and Ash last at every tournament.
- **Should correcting a result say which match it takes off?** Ash and Coe win on Monday. On Tuesday,
  paste "13:00 Center: Ash v Coe" and "followed by Elm v Fox". Take back Coe's win, and give it to
  Day. The 13:00 match and Ash's warm-up go with no message, and Elm v Fox follows nothing.
- **May a player practice after her match?** Day rests before a 10:30 match, loses it, and at 13:00
  asks for "3-5". Near is empty, but she's told that every slot has passed or is taken or wet, and
  earns 5. Placing her by hand is refused: she "has to be off court half an hour before the match."
- **Should a second warm-up keep clear of the player's first match?** Record that Ash beat Bly. Paste
  "11:00 Center: Coe v Day" and record that Coe won, which sets the clock to 11:00. Paste
  "13:00 Center: Coe v Ash", and then move it to 13:30. Coe is booked on Near at 11:30, while the
  sheet has her on Center until 12:30.
- **Should a session that's given back still count as lost?** Jay has Near at 15:00. Close it from
  09:00 until 18:00, and reopen it at 10:00. She has the same slot and partner, and earns 5.
- **Should *Print* show a move that hasn't been kept?** While one is being tried, the printed sheet has
  it highlighted and pinned. Nothing on the paper says that it's only a trial.
