# Reviews

## 2027-01-07, at f5836c8
One bug, and six cases for the owner to decide. Each was seen through the built server.

Both teams start 1 to 5, with 6 to 10 on the bench, and the limits are 5 player fouls and 4 team
fouls. Every play is in period 1, and is the home team's unless it says otherwise. "Both report"
means the lead and then the second scorer. "The three fouls" are away fouls by 1, 2 and 3 at 500,
450 and 400, which both report, so they are plays 1, 3 and 5.

### What was tried
- By hand: withdrawals that meet rulings, stoppages, free throws and remembered bonuses, malformed
  and odd bodies, every role and a stranger, reused idempotency keys, and paging across a restart.
- 500 random games of 60 entries, withdrawals and rulings. No entry was lost or counted twice, no
  play had a withdrawn entry, every score added up, and nothing got a 5xx.
- 2,100 random games, each played once with the scorers in step and once with one behind. The flags
  differed in 55, all with the lead behind and plays at the same clock.
- Eight callers at once, retrying through four kills: just what was acknowledged was kept. A second
  server on the same data is refused, and a linked data folder works. With each data file cut in
  half in turn, the server either refused to start or showed the same entries.
- A game of 2,000 entries and nearly 3,000 rulings: every reply took under 0.3 s, and it read back
  the same after a kill.

### Bug: with the lead scorer behind, the second of two quick fouls gets the wrong bonus flag
**Input.** After the three fouls:
1. The second scorer reports an away foul by 4 at 24, an away foul by 5 at 21, and a free throw by 4
   at 21 (entries 7 to 9).
2. The referee strikes play 1.
3. The lead reports the same three, at 20, 17 and 17. They become plays 10, 11 and 12.

**Right answer.** Plays 11 and 12 have `bonus_lost`. The foul by 5 was the team's fifth when it was
called, and the strike made it the fourth, so the point wasn't due. NOTES.md says that such a foul
is flagged "whether it was official or waiting at the time" (rule 5), and that a ruling "flags the
same fouls when one scorer is behind, once they've caught up". Both are flagged if steps 2 and 3 are
swapped, or if it's the second scorer who is behind.

**What it did.** Nothing is flagged and nothing waits, so the point stands with no warning.

Two more inputs go wrong, with no difference between the scorers' clocks:
- After the three fouls, the second scorer reports away fouls by 4 and by 5, both at 20. The lead
  reports the first, the referee strikes play 1, and the lead reports the other (play 10). That
  should have `bonus_lost`, and has no flag.
- After the three fouls, both report a home foul by 1 at 350 (play 7). The second scorer reports
  away fouls by 4 and by 5, both at 20. The referee corrects play 7 to an away foul, and the lead
  reports the two (plays 11 and 12). Only play 11 should have `bonus_gained`, since play 12 earned
  free throws all along. Both have it.

### For the owner to decide
README.md, NOTES.md or a ticket allows each of these, but each could hurt a user. The worst come
first.

1. **A slip that the referee has accepted still counts once it's withdrawn, and nobody is told.**
   The lead reports a two-point basket by 4 at 300, and the referee accepts it. The lead withdraws
   it, and gets 201. Both then report the basket by 5. Home has 4 points for one basket, with no
   flag and no dispute. By contrast, if both scorers made the slip, withdrawing it gets 409, and
   they're told to ask the referee. Should this get 409 too, or be flagged? It bears on the open
   question in NOTES.md.
2. **A withdrawal can lose a point.** Both report an away foul and a free throw by 5 at 300, and the
   referee corrects the shooter to 4. Both withdraw their wrong entries, and then report 4's second
   free throw. That's taken for the first, so home has 1 point and not 2, with no warning. An `add`
   without `over` does the same, but there the referee has a way to avoid it.
3. **Withdrawing a foul and sending it again can hide a lost bonus.** After the three fouls, the
   lead reports an away foul by 6 at 350 (a slip for 4), one by 5 at 300, and a free throw by 4 at
   300. The referee strikes play 1. The lead withdraws the slip and sends it right, and the second
   scorer reports all three. The free throw wasn't due, and nothing is flagged. The same goes if the
   slip is in the fifth foul itself, and the other scorer hadn't reported that by the strike.
4. **A foul that's agreed while an earlier one is in dispute is noted with the wrong bonus.** After
   the three fouls, the scorers disagree on who made the away foul at 350. Both report an away foul
   by 5 at 300, and its free throw. Settling the dispute flags that foul `bonus_gained`, though its
   free throw was given. If play 1 is struck, before that or after, the free throw wasn't due, and
   nothing is flagged.
5. **An entry that the lead sends again loses its turn.** All at 300: the lead reports a foul by 3
   (a slip for 4) and then 6 coming on for 4, and the second scorer reports both rightly. The lead
   withdraws the slip and sends it right. The foul now follows the substitution, and has
   `not_on_court`. With a team's fourth and fifth fouls at one clock, the two change places, so the
   wrong one earns free throws, with no flag.
6. **Two accounts can agree and still wait.** The lead reports 4→6 and 5→7 at 300, where "4→6" is 6
   coming on for 4. The second scorer reports 3→8, 4→7 and 5→6 at 299. The lead reports 3→8 at 297,
   which pairs off. The four that are left agree, but are shown as two conflicts, since only the
   sender's account at 297 is compared. That's the ticket's procedure, but rule 1 promises more.
