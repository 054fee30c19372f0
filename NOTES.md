# Notes

## What must always hold
1. A play that both scorers report counts once, and an entry that's named in `over` belongs to that
   play and no other. With no slips, stoppages that are sent in order, each at its own clock, count
   once, however the scorers paired or split their entries and however far one is behind.
2. Nothing is official on one scorer's word. It takes both scorers, or the referee. So without the
   referee, nobody leaves or comes on unless both scorers said so.
3. A team's total is the sum of its players' points.
4. A team always has five different players on court, and one who has fouled out never comes back.
   No substitution is ever partly made.
5. After a correction, fouls, disqualifications and bonuses are as if the play had been right all
   along, and later plays that now look wrong are flagged. A foul whose bonus differs from how it
   was called is flagged, whichever scorer is behind.
6. Only a game's own scorers and referee can change it. A coach can only read.
7. An entry or a ruling that was acknowledged is never lost, and every change by the referee is
   logged.
8. Only the scorer who sent an entry can withdraw it, and a withdrawal never alters an official
   play.
9. A withdrawn entry stays listed, and never counts toward any play.
10. If a team has two baskets of two or three points within 5 seconds, the later is flagged.

## Other rules
- Held-back substitutions aren't looked at again when the earlier stoppage is settled.
- Correcting a foul keeps its bonus, even if that takes in an older entry.
- A saved waiting foul with no remembered bonus goes by the official fouls before it when it becomes
  official.
- A person's name and role never change, and a name is never given to anyone else.
- A game's rosters, limits and crew can't be changed once it's set up, and a game is never closed or
  deleted. To hand a job to a stand-in, the league replaces that person's token.
- Anyone who's signed in can read every game, so a scorer can see the other's waiting entries.
- An `idempotency-key` belongs to its sender for a day, across all games. Using it for a different
  request gets 409, and so does repeating a request that showed a token.
- A malformed withdrawal gets 400 from anyone who's signed in, as an entry or a ruling does.
- A saved play that lost an entry to a withdrawal, as an earlier build allowed, still awaits that
  report.
- An entry or a ruling that names a player who isn't on the roster gets 422.
- Jersey numbers are text of one or two digits, so 0 and 00 are different players.
- Periods run from 1 to 99, and the clock from 3,600 seconds to 0.
- A substitution that both scorers report is recorded even if it's impossible, and a correction is
  accepted even if it makes a later one so. It's flagged, and takes effect by itself once the plays
  before it allow it.
- A player who has fouled out is one of the five, and under `must_leave`, until they're substituted.
- Team fouls start from zero in every period, including overtime.
- There are no kinds of foul, such as technical ones. Every foul counts against its player and its
  team, so one by a player on the bench counts and is flagged.
- A late report doesn't bring in a waiting entry that agrees with it but not with the play. That
  keeps waiting, and would count again if the referee accepted it.
- Plays at the same time go in the order that the lead scorer sent them. One that the referee
  accepted goes by when its entry came, and one that they added by when they added it, unless it
  took a lead's turn. A play keeps its turn when it's corrected. `before` moves only the play that
  the ruling writes.
- Two waiting entries are shown as a conflict if they're the same kind of action within 15 seconds,
  or the very same action at any time. Of several, one within 15 seconds is preferred, then one for
  the same team, then the nearest on the clock, in whatever period. The likeliest pairs are made
  first, so an entry is left unmatched if each of its rivals has a likelier one.
- A play that the referee writes takes in the waiting entries that would join it as late reports:
  the lead's and then the second scorer's, oldest first. So if a scorer sent a part and then the
  whole substitution, the part is taken in, and the whole keeps waiting.
- Holding back doesn't apply to a late report, which joins the first official play that it can, even
  if the referee wrote that for the next quick stoppage.
- A part is kept out of a play by any entry there from its scorer that has one of its numbers. That
  includes a basket, a foul or an entry for the other team that was named in `over`.
- A player who comes on and leaves again in one account is named twice, so it agrees with no other.
- In `add`'s `over`, each scorer is judged alone. One's several substitutions may be listed beside
  the other's single basket or foul.
- Disputes set single entries against each other, and not accounts. A dispute's `may_repeat` leaves
  out a play that has any entry from that scorer, even a part.
- A late report of an official foul counts that foul among those before it. That only matters if
  it's the play's oldest entry, and the play is corrected to something else and back.
- A saved foul's remembered bonus also counts the earlier fouls that its scorer had waiting at that
  ruling and still has when the game is opened, even if they're dismissed later.
- The referee can't let a `no_foul` stand. It lasts until there's a foul near the free throw.
- Striking a play dismisses its entries, and a dismissed entry never matches again.
- The scoreboard's period, and so its `in_bonus`, is that of the last official play.
- A game takes 1,000 entries from each scorer, counting dismissed and withdrawn ones, and 3,000
  rulings. Any more get 409.
