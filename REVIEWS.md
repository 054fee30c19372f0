# Reviews

## 2027-01-07, at f5836c8
One bug, and six cases for the owner to decide. Each was seen through the built server.

Both teams start 1 to 5, with 6 to 10 on the bench, and the limits are 5 player fouls and 4 team
fouls. Every play is in period 1, and is the home team's unless it says otherwise. "Both report"
means the lead and then the second scorer. "The three fouls" are away fouls by 1, 2 and 3 at 500,
450 and 400, which both report, so they are plays 1, 3 and 5.

### What was tried
- By hand: withdrawals that meet rulings, stoppages, free throws and remembered bonuses, malformed
  and odd bodies, every role and a stranger, reused idempotency keys, and paging across a restart.
- 500 random games of 60 entries, withdrawals and rulings. No entry was lost or counted twice, no
  play had a withdrawn entry, every score added up, and nothing got a 5xx.
- 2,100 random games, each played once with the scorers in step and once with one behind. The flags
  differed in 55, all with the lead behind and plays at the same clock.
- Eight callers at once, retrying through four kills: just what was acknowledged was kept. A second
  server on the same data is refused, and a linked data folder works. With each data file cut in
  half in turn, the server either refused to start or showed the same entries.
- A game of 2,000 entries and nearly 3,000 rulings: every reply took under 0.3 s, and it read back
  the same after a kill.

### Bug: with the lead scorer behind, the second of two quick fouls gets the wrong bonus flag
**Input.** After the three fouls:
1. The second scorer reports an away foul by 4 at 24, an away foul by 5 at 21, and a free throw by 4
   at 21 (entries 7 to 9).
2. The referee strikes play 1.
3. The lead reports the same three, at 20, 17 and 17. They become plays 10, 11 and 12.

**Right answer.** Plays 11 and 12 have `bonus_lost`. The foul by 5 was the team's fifth when it was
called, and the strike made it the fourth, so the point wasn't due. NOTES.md says that such a foul
is flagged "whether it was official or waiting at the time" (rule 5), and that a ruling "flags the
same fouls when one scorer is behind, once they've caught up". Both are flagged if steps 2 and 3 are
swapped, or if it's the second scorer who is behind.

**What it did.** Nothing is flagged and nothing waits, so the point stands with no warning.

Two more inputs go wrong, with no difference between the scorers' clocks:
- After the three fouls, the second scorer reports away fouls by 4 and by 5, both at 20. The lead
  reports the first, the referee strikes play 1, and the lead reports the other (play 10). That
  should have `bonus_lost`, and has no flag.
- After the three fouls, both report a home foul by 1 at 350 (play 7). The second scorer reports
  away fouls by 4 and by 5, both at 20. The referee corrects play 7 to an away foul, and the lead
  reports the two (plays 11 and 12). Only play 11 should have `bonus_gained`, since play 12 earned
  free throws all along. Both have it.

### For the owner to decide
README.md, NOTES.md or a ticket allows each of these, but each could hurt a user. The worst come
first.

1. **A slip that the referee has accepted still counts once it's withdrawn, and nobody is told.**
   The lead reports a two-point basket by 4 at 300, and the referee accepts it. The lead withdraws
   it, and gets 201. Both then report the basket by 5. Home has 4 points for one basket, with no
   flag and no dispute. By contrast, if both scorers made the slip, withdrawing it gets 409, and
   they're told to ask the referee. Should this get 409 too, or be flagged? It bears on the open
   question in NOTES.md.
2. **A withdrawal can lose a point.** Both report an away foul and a free throw by 5 at 300, and the
   referee corrects the shooter to 4. Both withdraw their wrong entries, and then report 4's second
   free throw. That's taken for the first, so home has 1 point and not 2, with no warning. An `add`
   without `over` does the same, but there the referee has a way to avoid it.
3. **Withdrawing a foul and sending it again can hide a lost bonus.** After the three fouls, the
   lead reports an away foul by 6 at 350 (a slip for 4), one by 5 at 300, and a free throw by 4 at
   300. The referee strikes play 1. The lead withdraws the slip and sends it right, and the second
   scorer reports all three. The free throw wasn't due, and nothing is flagged. The same goes if the
   slip is in the fifth foul itself, and the other scorer hadn't reported that by the strike.
4. **A foul that's agreed while an earlier one is in dispute is noted with the wrong bonus.** After
   the three fouls, the scorers disagree on who made the away foul at 350. Both report an away foul
   by 5 at 300, and its free throw. Settling the dispute flags that foul `bonus_gained`, though its
   free throw was given. If play 1 is struck, before that or after, the free throw wasn't due, and
   nothing is flagged.
5. **An entry that the lead sends again loses its turn.** All at 300: the lead reports a foul by 3
   (a slip for 4) and then 6 coming on for 4, and the second scorer reports both rightly. The lead
   withdraws the slip and sends it right. The foul now follows the substitution, and has
   `not_on_court`. With a team's fourth and fifth fouls at one clock, the two change places, so the
   wrong one earns free throws, with no flag.
6. **Two accounts can agree and still wait.** The lead reports 4→6 and 5→7 at 300, where "4→6" is 6
   coming on for 4. The second scorer reports 3→8, 4→7 and 5→6 at 299. The lead reports 3→8 at 297,
   which pairs off. The four that are left agree, but are shown as two conflicts, since only the
   sender's account at 297 is compared. That's the ticket's procedure, but rule 1 promises more.

## 2027-01-07, at 8860e3e
Two more bugs, and eight more cases for the owner to decide. Each was seen through the built server.
The code hasn't changed since the review above, so its findings stand, and aren't repeated.

The games are set up as above. "4→6" is 6 coming on for 4, and a basket has two points. "The four
fouls" are the three fouls and an away foul by 4 at 350, which both report (play 7).

### What was tried
- Upgrades: 40 random games from each of four earlier builds, opened by this one and played on.
  Entries, rulings, scoreboards and idempotency keys were kept. The two oldest builds' games showed
  some disputes and flags differently, as expected after later changes to those rules. Each earlier
  build then refused the new data, and left it intact.
- 2,500 random endgames with no slips, and with stoppages 1 to 6 seconds apart. The score and the
  team fouls were always right, but 14 left substitutions waiting. Bug 1 is cut down from those.
- Corrections that are repeated or undone, slips that are sent again, and the gaps that NOTES.md
  names.
- 200 races of a withdrawal, an `accept` and an entry with its retry. Each ended as some order of
  them would. A replaced token and a changed league secret stopped working.
- A data file that can't grow gets 507, and a retry then counts once. With the data replaced or
  removed while in use, writes get 503, though /healthz still says ok. When the folder was swapped
  for a copy, one more entry was acknowledged first, and was saved only in the folder that was moved.
- A season of 300 games and 120,000 entries took 80 MB of memory, and restarted in 0.6 s. In a full
  game of lineup changes, the disputes took 0.7 s, and 16 readers at once didn't hold up a write.
  README.md's example runs.

### Bug 1: with a scorer behind, a substitution pairs off with one from another stoppage
**Input.** A team swaps players back and forth late in a game. Neither scorer makes a slip, and
their clocks are the same. They only pair the first stoppage's players differently.
1. The lead reports 4→7 and 5→6 at 20, 6→4 at 18, and 4→6 at 16 (entries 1 to 4).
2. The second scorer reports 4→6 and 5→7 at 20, 6→4 at 18, and 4→6 at 16 (entries 5 to 8).

**Right answer.** Three plays, with nothing waiting or flagged, and 1, 2, 3, 6 and 7 on court. That's
what the same entries give if the scorers take turns. Rule 1 in NOTES.md, which was the stoppages
ticket's "must hold", says that a stoppage whose accounts agree counts once, "however the scorers
paired, split or interleaved their entries". The program does follow README.md's "pair off one to
one, oldest first", so the two can't both stand as they're written.

**What it did.** The stoppage at 20 isn't in the record. Play 4, at 16, has entries 4 and 5. The
right 6→4 is flagged and not made, four right entries wait as two conflicts, and 1, 2, 3, 5 and 6
are on court. If the scorers swap lists and the lead is behind, the same four wait, and 4→6 is
official at 20 and not at 16. It takes stoppages within 5 seconds of each other.

### Bug 2: a slip that's been dismissed or withdrawn still changes a later foul's bonus flag
**Input.** After the three fouls:
1. The lead reports an away foul by 4 at 380 that never happened (entry 7), and then an away foul by
   5 and a free throw by 4, both at 300 (entries 8 and 9).
2. The referee strikes play 1, and dismisses entry 7.
3. The referee adds away fouls by 2 at 480 and by 4 at 350. The foul at 300 would now be the fifth.
4. The referee strikes play 3, which makes it the fourth.
5. The second scorer reports the foul and the free throw at 300. They become plays 8 and 9.

**Right answer.** Plays 8 and 9 have `bonus_lost`. README.md says that if a strike changes whether a
waiting foul would earn free throws, "what it would have earned before the first such ruling is
remembered". The first such ruling is step 4, and NOTES.md counts a scorer's waiting fouls only
"once they're agreed, accepted or added". Both plays are flagged if entry 7 is never sent.

**What it did.** Nothing is flagged and nothing waits, so the point stands with no warning. Without
step 4, play 8 has `bonus_gained`, which it doesn't have if entry 7 is never sent. Both go the same
way if the lead withdraws entry 7. It takes several rulings while one foul waits, so it will be rare.

### For the owner to decide
README.md, NOTES.md or a ticket allows each of these, or doesn't say, but each could hurt a user.
The worst come first.

1. **A slip that's mended by both the referee and the scorers counts twice.** Both report a basket
   by 4 at 300, a slip for 5. The lead tries to withdraw it, and is told to ask the referee, who
   corrects it to 5. Both scorers also send the basket by 5, before that or after. Home has 4 points
   for one basket, with no flag or dispute. Only `add` warns with `may_repeat`. A second free throw
   has to count, but should one player's two field goals at one clock be flagged?
2. **An entry that's sent again after losing a dispute looks like a new play.** At 300, the lead
   reports a basket by 4 and the second scorer one by 5, and the referee accepts 1 over 2. The second
   scorer sends it again, by 4. It's `unmatched` with an empty `may_repeat`, though the very same
   play is official. Accepting it gives home 4 points, with no warning.
3. **Adding a missed foul gives no `bonus_gained` if a scorer is behind.** After the three fouls, the
   lead reports an away foul by 5 at 300. The referee adds a missed one at 350, and the second scorer
   then reports the one at 300. It earns free throws that were never given, and has no flag. It's
   flagged if the second scorer's report comes before the `add`. Should an `add` be remembered, as a
   strike is?
4. **Adding a missed second free throw can add no point.** Both report an away foul at 300, and the
   lead reports 4's first free throw, which waits. The referee adds the second, which both missed. It
   takes in the lead's entry, so home has 1 point and nothing waits. The reply's `may_repeat` is
   empty, and it doesn't say that an entry was taken in.
5. **A `bonus_lost` can be cleared by accident.** After the four fouls, both report an away foul by 5
   at 300 (play 9) and its free throw. Striking play 1 flags both. Each of these clears both flags,
   and the point stands: sending a correction of the fouler twice with no `idempotency-key`,
   correcting play 9 to a basket and back, and striking it and adding it with the right fouler.
6. **A correction can make free throws due with no flag.** After the four fouls, both report an away
   basket by 5 at 300, and the referee corrects it to a foul. It earns free throws that nobody took,
   and `flagged` is empty. The same goes for a bonus foul that's corrected to the other team when
   both teams are in the bonus, if no free throw was made for it.
7. **A correction that changes who fouled out can flag nothing.** Both report four fouls by 1, a foul
   by 2 at 350, and 1→6 at 100. The referee corrects the foul at 350 to 1, who so played 250 seconds
   after fouling out. That foul has `disqualifies`, but `flagged` and `must_leave` are empty. Nor is
   anything flagged when a correction shows that a player who was sent off had only four fouls.
8. **A losing entry in the wrong period can give a false `bonus_lost`.** After the four fouls, an away
   foul at 300 in period 2 is reported rightly by the second scorer, and in period 1 by the lead.
   Both report its free throw. The referee strikes play 1, and accepts the second scorer's entry over
   the lead's. The team's first foul of period 2 and its free throw both have `bonus_lost`.
