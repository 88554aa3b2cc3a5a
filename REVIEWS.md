# Reviews

## 2027-01-08, at 2ccaedb

Tried on the page: corrected and odd pastes, a draw from a spreadsheet, odd names, replacements,
rain, accounts read before and after a change, a closed Sunday, two tabs at once, full storage, a
saved week cut short, and 600 random presses. With 192 players on 18 courts, a paste, a move, an
account and rain each took a few seconds at most in Chromium. I also played 5,000 generated days of
24 players and 90 steps through the rules. They had no panic, double booking, pair of opponents or
late second warm-up, and nothing but rain changed the credit for a session that had begun.

Unless a case says otherwise, it starts a new tournament. The draw is Ada Ash, Bea Bly (left-handed),
Cat Coe, Dee Day, Eve Elm, Fay Fox, Gil Gow and Hal Hay. The others are Ivy Ince (left-handed) and
Joy Jay. The courts are "Center, match, 9-10" and "Near, practice, 8-18".

### Bugs, worst first

**1. Correcting typos in a paste can put a match on the wrong court, at the wrong time.**

- Input: paste these lines and press *Enter 1 line*. Correct the two names in the lines that are
  left in the box, and press *Enter 2 lines*.

      11:00 Center: Ash v Blyy
      14:00 Near: Coe v Day
      followed by Elm v Foxx

- Right: Elm v Fox follows Coe v Day, on Near at 15:30, as it does if the typos are corrected first.
  That's the match that the desk wrote it under. A refusal would do too.
- Seen: Elm v Fox is listed on Center at 12:30, and follows Ash v Bly. The line is read back that
  way, but nothing warns that it now follows another match.

**2. A bye that's pasted from a spreadsheet becomes a player, and next opponents are paired.**

- Input: paste a draw from two columns, name and seed, so that an empty seed leaves a tab at the end
  of its line: `Ada Ash⇥1`, `Bye⇥`, `Cat Coe⇥`, `Dee Day⇥2`. Then paste "Ash: with Coe" and
  "Coe: with Ash".
- Right: Ash has a bye, as she does without the tab. The other lines are read with theirs. She next
  plays Coe or Day, so SPEC.md rules out pairing her with Coe.
- Seen: the draw is accepted with a player called Bye, and offers the match "Ada Ash v Bye". Ash and
  Coe hit together on Near at 08:00. A draw with two such byes is refused with "Bye is listed twice."

**3. An account gives a false explanation for a session that's over.** README.md says that once a
session has begun, its account goes by the matches and courts as they stood then. The figures do,
but the words that a coach is shown don't.

- Input: paste "11:00 Center: Ash v Bly", "Ash: with Coe", "Coe: with Elm" and "Elm: with Coe". Close
  Monday, recording that Ash won, and open Ash's account.
- Right: Monday still says "Coe is with Elm. Coe asked for Elm.", as it did before the result. The
  draw allowed the pair that morning.
- Seen: "Coe could be the next opponent, so they can't hit together." Below it is "Not the partner
  asked for +1", which the House rules say such a wish doesn't earn.
- Input: the courts are "Center, match, 12-13" and "Near, practice, 7-8". Paste
  "9:00 Center: Coe v Day", "Jay: 12-13, with Ince" and "Ince: 12-13, with Jay". Set the clock to
  08:30, paste "17:00 Center: Coe v Day", and open Coe's account.
- Right: it names nobody under "Who got it", as before the delay. No better slot was in time for 09:00.
- Seen: under "Warm-up for 09:00", it says that Jay and Ince got her slot, on Center at 12:00–13:00.

### For the owner to decide

Each of these was seen, and may be deliberate.

- **Should the player with most credit be taken out of her hours to partner a warm-up?** Paste
  "Jay: 2-4, lefty" and close Monday, so that she's first in the queue. Paste
  "11:00 Center: Coe v Day", "Jay: 2-4" and "Ince: 2-4". Jay gets 08:00 with Coe, and Ince 09:00 with
  Day, while Near is empty all afternoon. With the match at 8:30 and Near open from 7, Jay got half an
  hour at dawn. She earns more credit, but it doesn't protect her. README.md mentions only that a
  partner can be placed ahead of her turn.
- **Should the opponent always keep her second warm-up?** The ticket says that she does. With Near
  open only 15-15:30, play the ticket's case 6, declining any second warm-up that Coe has. Jay's first
  warm-up takes Day's slot, and Day is listed without one.
- **Should a newcomer who practiced hours ago get a warm-up?** Jay hits 08:00–09:00, and at 12:00
  takes Coe's 17:00 match. She gets none, and the page says "Nobody who asked is without a court."
- **Should a long suspension bring a second warm-up?** An 11:00 match that rain stops from 11:30 to
  17:00 brings none, though one that's put back as far does.
- **Can a player withdraw from a match that began yesterday?** List Coe v Day for 11:00, and close
  Monday with no result. On Tuesday, Jay can replace Coe.
- **Should taking back a result put the clock back?** On the evening before, record a result for a
  15:00 match by mistake, and take it back. The clock stays at 15:00, so the morning counts as played.
  Only Undo mends that, and not after a reload.
- **Should wishes that had no chance earn?** With no match court, no left-hander hitting and Hay not
  asking, "Jay: with Hay, lefty, match court" earns 4 on top of a good slot. Asking for a court at
  18:00, when all have closed, earns 5.
- **Should a second loss to rain earn too?** Jay is rained off, is given a new session and loses that
  as well. She carries 5, the same as for one loss.
- **Should "7:30" after an afternoon match mean the evening?** It's read as 07:30, so
  "not before 7:30: Gow v Hay" is listed for 14:00, when the match ahead ends.
- **Should a saved week that can't be read be kept?** The page says so and shows the invented one, but
  the first change then overwrites the saved week.
