# Scorer Table Reconciler

An HTTP service that reconciles two basketball scorers' live entries into one official record.
Entries that agree become official, and the rest wait for the referee. The score, fouls,
disqualifications, bonuses and lineups are replayed from the record on every read, so a correction
reaches everything after it.

## Running it

`stet build` writes the server to tmp/main. Choose a secret of at least 16 bytes for the league:

```sh
export LEAGUE_TOKEN=$(od -An -N16 -tx1 /dev/urandom | tr -d ' ')
tmp/main &
```

It listens on `HOST` and `PORT` (127.0.0.1 and 8080), and saves to the folder `DATA` (data). Then:

```sh
call() { curl -s "127.0.0.1:8080$2" -H "authorization: Bearer $1" ${3:+--json} ${3:+"$3"}; echo; }
field() { sed "s/.*\"$1\":\"\([^\"]*\)\".*/\1/"; }

lee=$(call $LEAGUE_TOKEN /people '{"name":"lee","role":"scorer"}' | field token)
sam=$(call $LEAGUE_TOKEN /people '{"name":"sam","role":"scorer"}' | field token)
rita=$(call $LEAGUE_TOKEN /people '{"name":"rita","role":"referee"}' | field token)
game=/games/$(call $LEAGUE_TOKEN /games '{
  "home": {"name":"Hawks", "starters":["1","2","3","4","5"], "bench":["6","00"]},
  "away": {"name":"Owls", "starters":["11","12","13","14","15"], "bench":["16"]},
  "limits": {"player_fouls":5, "team_fouls":4},
  "crew": {"lead_scorer":"lee", "second_scorer":"sam", "referee":"rita"}}' | field id)

# The scorers disagree about a shot, and the referee gives the three.
call $lee $game/entries '{"period":1,"clock":540,"team":"home","action":{"type":"basket","player":"4","points":2}}'
call $sam $game/entries '{"period":1,"clock":538,"team":"home","action":{"type":"basket","player":"4","points":3}}'
call $rita $game/disputes
call $rita $game/rulings '{"type":"accept","entry":2,"over":1}'
call $rita $game/scoreboard
```

## Routes

| Route | Who | What it does |
|-|-|-|
| `POST /people` | league | Adds a `scorer`, `referee` or `coach`, and shows their token once |
| `GET /people/:name` | league | Shows their role, and whether they have a token |
| `POST`, `DELETE /people/:name/token` | league | Replaces or revokes their token |
| `POST /games` | league | Sets up a game, with its rosters, limits and crew |
| `POST /games/:id/entries` | its scorers | Reports a play |
| `POST /games/:id/withdrawals` | its scorers | Takes back a waiting entry of their own |
| `POST /games/:id/rulings` | its referee | Settles a dispute, or corrects the record |
| `GET /games`, `/games/:id` | signed in | Games, newest first. Pass `next` as `?from=` for more |
| `GET /games/:id/scoreboard` | signed in | Points, fouls, bonuses and who is on court |
| `GET /games/:id/plays` | signed in | The official record, with each play's flags |
| `GET /games/:id/disputes` | signed in | What's waiting for the referee |
| `GET /games/:id/entries`, `/rulings` | signed in | Every entry with what became of it, and every ruling |
| `GET /healthz` | anyone | Whether the server is up |

**Send an `idempotency-key` header with each write, and repeat it on a retry.** Without one, a
repeated entry is taken for another play, since two free throws look just the same.

### Plays and matching

A play has a `period`, the seconds left on its `clock`, a `team` (`home` or `away`) and an `action`:

    {"type":"basket", "player":"4", "points":2}      a free throw has 1 point
    {"type":"foul", "player":"4"}                    `team` is the one that fouled
    {"type":"substitution", "leaving":"4", "entering":"6"}
    {"type":"lineup_change", "leaving":["4","5"], "entering":["6","7"]}

A `lineup_change` has two lists of one length, from 1 to 5, with no number twice. Below,
"substitution" means either form. It's made whole or not at all, judged by the court just before it,
and in `on_court` each entering player takes the place of the leaving one at the same position.

Two entries agree if they come from different scorers, have the same period, team and action, and
their clocks are at most 5 seconds apart. They pair off one to one, oldest first, unless they're
substitutions that are held back, as below. The lead scorer's clock is the official one. An entry
that arrives after the referee has made its play official joins that play.

Two substitutions have the same action if the same players leave and the same players enter, in
whatever order and form. That goes for disputes too. An entry is always shown as it was sent.

**A late report may come in parts.** A substitution entry also joins an official substitution of its
team and period within 5 seconds if its leaving and entering players are among the play's, and none
is named in an entry that the play already has from that scorer. That holds even after `over`. An
entry joins the first play in the record that it can, and only pairs off if there's none.

**Whole accounts are compared.** A scorer's account of a stoppage is all their waiting substitutions
with one team, period and exact clock. Two scorers' accounts agree if they have the same team and
period, are at most 5 seconds apart, have the same players leaving and the same entering, five at
most of each, and neither names a player twice. After each substitution entry has joined, paired or
been left waiting, its scorer's account is compared with the other's, and the agreeing one that
isn't held back is taken. The two become one `lineup_change` with all their entries. It lists the
lead's players in the order sent, and has the id, clock and turn of the lead's last entry in it.
There are three limits:
- A ruling never sets off this comparison. If dismissing a stray entry leaves two accounts that
  agree, `add` the change `over` their entries.
- One scorer's entries with different clocks are never one account, so send a stoppage at one clock.
- A player who comes on and shoots between two of the lead's substitutions that are then merged is
  flagged `not_on_court`, since the change has the later one's turn. The referee can move the change
  with `before`: `correct` it with the same play, and the shot's id as `before`.

**An earlier stoppage comes first.** Two substitutions don't pair off, and two accounts aren't
merged, while either one fits an account that the other's scorer has waiting at an earlier game time
than the other. It fits if that account has its team and period, is within 5 seconds of it, and
includes its leaving and entering players respectively. So with no slips, stoppages that are sent in
order, each at its own clock, count once however far one scorer is behind. The limit is that **a
slip can leave the next quick stoppage waiting too,** as can sending stoppages out of order.
Settling the earlier one doesn't release it, so the referee has to `accept` or `add` it.

A dispute is a `conflict` between two entries that look like one play, with their `differences`, or
a single `unmatched` entry. Its `may_repeat` lists up to five official plays that it resembles:
first those in the same period as one of its entries and within 15 seconds of it, and then the rest,
each group in game order.

### Withdrawals

A scorer takes back a waiting entry of their own, however old, by sending `{"entry":3}`. The reply
is 201, with the entry as it was sent and the status `withdrawn`. Like a dismissed entry, it stays
listed, is in no dispute, never matches again, can't be named in a ruling, and still counts toward
its scorer's limit. A withdrawal uses no id, isn't a ruling, and is allowed at the limit. It never
alters an official play. Once a substitution is withdrawn, what's left of its account is compared,
just as after an entry.

| Refusal | When |
|-|-|
| 403 `not_own_entry` | It's the other scorer's entry, whatever its status |
| 409 `not_waiting` | The id isn't an entry's, or the entry is already withdrawn or dismissed |
| 409 `play_needs_entry` | The entry is behind an official play. Ask the referee to strike or correct the play |

### Rulings

| Ruling | What it does |
|-|-|
| `{"type":"accept", "entry":2, "over":1}` | Makes entry 2 official. `over`, which is optional, is the other scorer's losing account |
| `{"type":"dismiss", "entry":3}` | Drops a waiting entry |
| `{"type":"add", "play":{…}, "over":[1,2]}` | Records a play that neither scorer got right. `over`, which is optional, lists their wrong entries for it, at most one from each, except as below |
| `{"type":"correct", "id":2, "play":{…}}` | Replaces an official play. Only if it's sent unchanged, with no `before`, does it let a foul's changed bonus stand |
| `{"type":"strike", "id":2}` | Removes an official play |

**When you add a play in place of wrong entries, name them in `over`, and don't dismiss them.** They
become its entries, so those scorers' later reports never join it, except as parts of a
substitution. Without `over`, the play still awaits their reports. If it's a first free throw, their
reports of the second are taken for those, and a point is lost with no warning. An id in `over` that
isn't waiting, or is given twice, gets 409. Failing that, two entries from one scorer get 422,
unless the play and all that scorer's entries in `over` are substitutions. So one ruling settles a
stoppage. A correction keeps all of a play's entries, and a strike dismisses them all.

An added play counts even if it's official already, as a second free throw must. So the reply to
`add` warns with `may_repeat`: the first five other official plays, in game order, that have the
same period, team and action and are within 5 seconds.

An entry that's accepted `over` the lead scorer's takes the lead's clock, and that entry's turn
among the plays at that time, if the two are in one period and at most 5 seconds apart. Otherwise it
keeps its own. Either way the play has the accepted entry's id. A play that's added `over` a lead's
entry takes that entry's turn, or the newest's if there are several, at the time that the referee
gave. To override a turn, give `accept`, `add` or `correct` the id of the play at the same time that
it comes `before`.

A ruling that writes an impossible substitution gets 409. The reply lists every play that's now
`flagged`. A flagged basket or foul still counts, but a flagged substitution isn't made.

| Flag | Meaning |
|-|-|
| `not_on_court` | A player who scored, fouled or left wasn't on court |
| `already_on_court` | A player who came on was there already |
| `fouled_out` | A player who scored, fouled or came on had fouled out |
| `bonus_gained` | This foul earns free throws, and didn't when it was called or last let stand |
| `bonus_lost` | This foul no longer earns free throws, or this free throw belongs to such a foul |
| `no_foul` | This free throw has no foul by the other team within 5 seconds |
| `double_basket` | This basket has two or three points, and its team has another such earlier in the record, in that period and within 5 seconds |

A play's flags come in that order. The referee can't let a `double_basket` stand, so it lasts until
one of the two baskets is struck or corrected. It has two limits: two real quick baskets are flagged
too, and a repeated foul or free throw isn't.

A free throw belongs to one foul: the other team's nearest on the clock within 5 seconds, or on a
tie the earliest in the record. That goes only by the clock, so striking one of two quick fouls may
not flag its free throws, which then belong to the other.

`bonus_gained` and `bonus_lost` compare the record with how a foul was called:
- When a foul entry arrives, its team's fouls in that period are counted, if they're official or its
  scorer has them waiting, and aren't more than 5 seconds later in the game. It was called in the
  bonus if that count reaches the limit. Nothing changes that afterwards, even dismissing or
  withdrawing a foul that was counted.
- When a play becomes an official foul, by any route, it goes by its oldest entry that's a foul of
  its team and period within 5 seconds of it. With none, it goes by the official fouls before it.
- Correcting a foul keeps that, and sending it unchanged notes it afresh, from the official fouls
  before it.

So a bonus foul has `bonus_lost` while a foul that it needs is in dispute. The entries can't always
tell what was called on court: **a foul that one scorer missed, made up or withdrew can give a false
bonus flag, or hide one.**

A game that an earlier build saved opens with the bonuses that it had noted or remembered, and a
foul that was waiting with none goes by the official fouls before it. To go back to that build, you
need a backup.

## What's proved, and what's tested

The proofs hold for every input, of the calls that return.

**Proved of what's shown,** for any book:
- The scoreboard is what the official plays come to, however they came to be official: each
  player's points and fouls, who has fouled out, who is on court and must leave, and each period's
  fouls and bonus. So after a correction, it's as if the record had been right all along.
- A team's total is the sum of its players' points, and it has five different players on court. A
  player who has fouled out and left is never on court later in the record. No substitution is
  partly made.
- Just the right fouls earn free throws or put a player out, and just the impossible substitutions
  aren't made.
- Each official play has just the flags that the table above gives it. For `bonus_gained` and
  `bonus_lost`, that's going by the bonus that was noted for the foul, as described below.
- Every entry is listed once, as waiting, dismissed, withdrawn or behind its play.
- Every waiting entry is in one dispute. A conflict is two scorers' entries that look alike. Two
  such entries are only kept apart if one of them is in a conflict that's at least as close a fit.
  Its `may_repeat` is the first five plays that resemble one of its entries and have none from that
  scorer, with those within 15 seconds first.
- An added play's `may_repeat` is just the plays described above.

**Proved of the book:**
- An entry is refused just if its player isn't on the roster or its scorer is at the limit. Counting
  toward that limit is only tested.
- An entry joins an official play that has none from its scorer, if it agrees with that play or with
  one of its entries. That holds even if it was really for another play, such as a second free
  throw. A part of a substitution joins as described above.
- Any other entry makes one play with an agreeing entry that the other scorer has waiting, and that
  isn't held back, or else waits. Which of several it joins or pairs with is only tested.
- No entry is ever lost, copied or changed. A scorer's further entries for one play are all
  substitutions.
- After a substitution entry, its scorer's account at that clock becomes a play just if it agrees
  with one of the other scorer's, and they aren't held back. The play is as described above, given
  that waiting entries are kept oldest first, which is only tested. No other account is compared, so
  two can agree and still wait.
- A withdrawal is refused just in the cases above, and then changes nothing. Which refusal it gets
  is only tested. Otherwise it withdraws just the entry that it names, and compares a substitution's
  account as an entry does. It alters no official play.
- Each ruling writes or removes the play or entry that it names, and leaves the other plays as they
  were. A refused one changes nothing. An entry that's named in `over` was waiting, and is moved to
  the play that the ruling writes.
- The record stays in game order, and plays at the same time keep their turns. An agreed play's turn
  is when the lead sent its entry, and one that's ruled `over` the lead's entry takes its clock or
  turn as described above.
- A ruling's `before` is obeyed, and a correction that keeps its time keeps its place. Where a later
  play goes beside one that was placed with `before` is only tested.
- A foul entry's count, and the bonus that's noted when a play becomes an official foul or is
  corrected, follow the three rules above. That this comes to what was called on court, whichever
  scorer is behind, is only tested, on games in which no foul is missed, made up or withdrawn.
- The referee never writes an impossible substitution. A play that they write leaves no agreeing
  entry waiting from a scorer that it lacks, and no part that could join it. That it takes in no
  others, and in what order, is only tested.
- Up to the game's limit on rulings, one is carried out if any entry that it names is waiting, any
  play that it names is official, it has no `over` or `before`, and any play that it writes is a
  basket or a foul by a player on the roster. When others are refused is only tested.

**Proved of every route,** taking the store library's word for how it keeps rows:
- Only the league changes people or sets up a game, and only a game's crew changes its book.
- A scorer can only add or withdraw an entry of their own. That makes a play official only along
  with an agreeing entry that the other scorer had waiting, or as a `lineup_change` whose every
  player both scorers reported leaving or entering. It alters or drops no other play or entry.
- Only its sender can withdraw an entry, and only while it waits. A withdrawn one is never altered
  or removed.
- The referee can't change the book without adding to its rulings. Nobody else can add to those,
  and a ruling is never altered.
- A ruling that's logged is the one that was made, and it loses or invents no entry.

All but the last of those five are also checked on every write.

**Only tested.** The proofs stop at the functions that change and show a book, and at the stored
rules, so these rest on tests:
- That a route gives the book the play, withdrawal or ruling that it was sent, saves what it
  acknowledges, and sends what the book shows, including a ruling's `flagged` and `may_repeat`.
  Generated requests are compared with a book that's kept beside the server.
- That each basket and foul counts once however the scorers' reports interleave, as does each
  stoppage that's sent in order, however they pair and split it and however soon the next one comes,
  and that no id is used twice. Generated games are also compared, step by step, with a plain
  scorebook in src/model.tests.
- That no play ever has a withdrawn entry, over a whole game. The proofs show that each step moves
  entries and never copies them, but not that their ids differ.
- Which of two equally close rivals a conflict picks, its `differences`, and the order of entries,
  disputes and players.
- Sign-in, revoking a token even as it's being used, and that no reply tells anyone but the league
  who has been added or whose token has been revoked.
- That acknowledged writes survive crashes and disk faults, and that a retry doesn't count twice.
- That a game from an earlier build keeps its plays and bonuses.
- The largest game, through the built server.
