# Notes

## What must always hold
1. A play that both scorers report counts once, and an entry that's named in `over` belongs to that
   play and no other. With no slips, stoppages that are sent in order, each at its own clock, count
   once, however the scorers paired or split their entries and however far one is behind.
2. Nothing is official on one scorer's word. It takes both scorers, or the referee. So without the
   referee, nobody leaves or comes on unless both scorers said so.
3. A team's total is the sum of its players' points.
4. A team always has five different players on court, and one who has fouled out never comes back.
   No substitution is ever partly made.
5. After a correction, fouls, disqualifications and bonuses are as if the play had been right all
   along, and later plays that now look wrong are flagged. A foul whose bonus differs from how it
   was called is flagged, whichever scorer is behind.
6. Only a game's own scorers and referee can change it. A coach can only read.
7. An entry or a ruling that was acknowledged is never lost, and every change by the referee is
   logged.
8. Only the scorer who sent an entry can withdraw it. It then stays listed and never counts toward
   any play, and no official play is altered.
9. If a team has two baskets of two or three points within 5 seconds, the later is flagged.

## Other rules
These are the ones that neither SPEC.md nor README.md gives.

**Requests**
- A person's name and role never change, and a name is never given to anyone else.
- An `idempotency-key` belongs to its sender for a day, across all games. Using it for a different
  request gets 409, and so does repeating a request that showed a token.
- A malformed entry, withdrawal or ruling gets 400 from anyone who's signed in. One that names a
  player who isn't on the roster gets 422.
- Jersey numbers are text of one or two digits, so 0 and 00 are different players.
- Periods run from 1 to 99, and the clock from 3,600 seconds to 0.

**The scoreboard**
- Its period, and so its `in_bonus`, is that of the last official play.
- Team fouls start from zero in every period, including overtime.
- A player who has fouled out is one of the five, and under `must_leave`, until they're substituted.
- A substitution that both scorers report is recorded even if it's impossible, and a correction is
  accepted even if it makes a later one so. It's flagged, and takes effect by itself once the plays
  before it allow it.

**Rulings**
- Unless it took a lead's turn, a play that the referee accepted has the turn of when its entry
  came, and one that they added of when they added it. A play keeps its turn when it's corrected,
  and `before` moves only the play that the ruling writes.
- A play that the referee writes takes in the waiting entries that would join it as late reports:
  the lead's and then the second scorer's, oldest first. So if a scorer sent a part and then the
  whole substitution, the part is taken in, and the whole keeps waiting.
- An entry that was named in `over` keeps its scorer's parts out of that play by jersey number, even
  if it's a basket, a foul or for the other team.
- A late report of an official foul counts that foul among those before it. That only matters if
  it's the play's oldest entry, and the play is corrected to something else and back.

**Disputes**
- Two single entries, and never whole accounts, are shown as a conflict if they're the same kind of
  action within 15 seconds, or the very same action at any time. Of several, one within 15 seconds
  is preferred, then one for the same team, then the nearest on the clock, in whatever period. The
  likeliest pairs are made first, so an entry is left unmatched if each of its rivals has a likelier
  one.

**Saved games**
- A saved foul's remembered bonus also counts the earlier fouls that its scorer had waiting at that
  ruling and still has when the game is opened, even if they're dismissed later.
- A saved play that lost an entry to a withdrawal, as an earlier build allowed, awaits that report.
