# Notes

## Open questions
- **Should a correction be refused if it makes a later substitution impossible?** It's accepted.
  The later substitution is flagged and has no effect, so five stay on court.
- **Does a flagged basket or foul still count?** Yes, until the referee corrects or strikes it.
- **Is a player who has fouled out one of the five?** Yes, until the scorers report the
  substitution. The scoreboard lists them under `must_leave`.
- **Do team fouls carry into overtime?** No. Every period starts from zero.
- **Are there kinds of foul, such as technical ones?** No. Every foul counts against its player and
  its team, so one by a player on the bench counts and is flagged.

## What must always hold
1. A play that both scorers report counts once.
2. Nothing is official on one scorer's word. It takes both scorers, or the referee.
3. A team's total is the sum of its players' points.
4. A team always has five different players on court, and one who has fouled out never comes back.
5. After a correction, fouls, disqualifications and bonuses are as if the play had been right all
   along, and later plays that now look wrong are flagged.
6. Only a game's own scorers and referee can change it. A coach can only read.
7. An entry or a ruling that was acknowledged is never lost.

## Other rules
- A person's name and role never change, and a name is never given to anyone else.
