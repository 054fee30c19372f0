# Scorer Table Reconciler

At a basketball game, two scorers each write down every basket, foul and substitution. This HTTP
service turns their entries into one official record. An entry becomes official when the other
scorer's agrees with it, and the rest wait for the referee. When the referee corrects a play, the
score, fouls, disqualifications, bonuses and lineups come out as if it had been right all along, and
later plays that now look wrong are flagged.

Start with [the example](#try-it) and [everyday use](#everyday-use). After those come
[the limits](#limits), [the fine print](#the-fine-print) and
[what's proved](#whats-proved-and-whats-tested).

## Try it

You need Stet and curl. Run `stet build`, which writes the server to tmp/main, and then paste these
blocks into one shell. The first starts the server on an empty folder, with its log in server.log.

```sh
export LEAGUE_TOKEN=$(od -An -N16 -tx1 /dev/urandom | tr -d ' ')
DATA=$(mktemp -d) tmp/main > server.log 2>&1 &
server=$!
curl -s --retry 10 --retry-connrefused -o /dev/null 127.0.0.1:8080/healthz
```

The league adds two scorers and a referee, and sets up a game. Here two fouls put a player out, to
keep the example short. This prints nothing.

```sh
get() { curl -s "127.0.0.1:8080$2" -H "authorization: Bearer $1"; echo; }
post() {
  curl -s "127.0.0.1:8080$2" -H "authorization: Bearer $1" \
    -H 'content-type: application/json' -d "$3"
  echo
}
field() { sed "s/.*\"$1\":\"\([^\"]*\)\".*/\1/"; }

lee=$(post $LEAGUE_TOKEN /people '{"name":"lee","role":"scorer"}' | field token)
sam=$(post $LEAGUE_TOKEN /people '{"name":"sam","role":"scorer"}' | field token)
rita=$(post $LEAGUE_TOKEN /people '{"name":"rita","role":"referee"}' | field token)
game=/games/$(post $LEAGUE_TOKEN /games '{
  "home": {"name":"Hawks", "starters":["1","2","3","4","5"], "bench":["6","00"]},
  "away": {"name":"Owls", "starters":["11","12","13","14","15"], "bench":["16"]},
  "limits": {"player_fouls":2, "team_fouls":4},
  "crew": {"lead_scorer":"lee", "second_scorer":"sam", "referee":"rita"}}' | field id)
```

Both scorers report a foul by 1, and then a foul by 2. Lee's entry waits each time, until Sam's
makes it official. The two fouls become plays 1 and 3.

```sh
play() { echo "{\"period\":1,\"clock\":$1,\"team\":\"home\",\"action\":$2}"; }
report() { post $1 $game/entries "$(play $2 $3)" | grep -o '"status.*[^}]'; }

report $lee 550 '{"type":"foul","player":"1"}'
report $sam 549 '{"type":"foul","player":"1"}'
report $lee 500 '{"type":"foul","player":"2"}'
report $sam 500 '{"type":"foul","player":"2"}'
```
```text
"status":"waiting"
"status":"recorded","play_id":1
"status":"waiting"
"status":"recorded","play_id":3
```

Next they disagree on whether a basket by 2 was worth two points or three, so entries 5 and 6 both
wait, as a conflict. The referee accepts the three, which becomes play 6.

```sh
report $lee 400 '{"type":"basket","player":"2","points":2}'
report $sam 400 '{"type":"basket","player":"2","points":3}'
get $rita $game/disputes | field kind
post $rita $game/rulings '{"type":"accept","entry":6,"over":5}'
```
```text
"status":"waiting"
"status":"waiting"
conflict
{"play_id":6,"flagged":[]}
```

Then the referee finds that the first foul was really by 2, and corrects it. So 2 had fouled out
before scoring. The basket still counts, but it's flagged, and the scoreboard says that 2 must
leave.

```sh
fix=$(play 550 '{"type":"foul","player":"2"}')
post $rita $game/rulings '{"type":"correct","id":1,"play":'"$fix"'}'
get $rita $game/plays | grep -o '"flags":[^}]*'
get $rita $game/scoreboard | grep -o '"name":"Hawks".*"must_leave":\["2"]'
kill $server
```
```text
{"play_id":1,"flagged":[6]}
"flags":[]
"flags":[]
"flags":["fouled_out"]
"name":"Hawks","points":3,"in_bonus":false,"on_court":["1","2","3","4","5"],"must_leave":["2"]
```

## Everyday use

The server listens on `HOST` and `PORT` (127.0.0.1 and 8080), and saves to the folder `DATA` (data).
`LEAGUE_TOKEN` is the league's secret, and the server won't start unless it has at least 16 bytes.
Everyone signs in by sending their token as `authorization: Bearer TOKEN`.

| Route | Who | What it does |
|-|-|-|
| `POST /people` | league | Adds a `scorer`, `referee` or `coach`, and shows their token once |
| `GET /people/:name` | league | Shows their role, and whether they have a token |
| `POST`, `DELETE /people/:name/token` | league | Replaces or revokes their token |
| `POST /games` | league | Sets up a game, with its rosters, limits and crew |
| `POST /games/:id/entries` | its scorers | Reports a play |
| `POST /games/:id/withdrawals` | its scorers | Takes back a waiting entry of their own |
| `POST /games/:id/rulings` | its referee | Settles a dispute, or corrects the record |
| `GET /games`, `/games/:id` | signed in | Games, newest first. Pass `next` as `?from=` for more |
| `GET /games/:id/scoreboard` | signed in | Points, fouls, bonuses and who is on court |
| `GET /games/:id/plays` | signed in | The official record, with each play's flags |
| `GET /games/:id/disputes` | signed in | What's waiting for the referee |
| `GET /games/:id/entries`, `/rulings` | signed in | Every entry with what became of it, and every ruling |
| `GET /healthz` | anyone | Whether the server is up |

**Send a new `idempotency-key` header with each write, and repeat it on a retry.** The retry then
gets the first reply, and doesn't count again.

### Reporting a play

A play has a `period`, the seconds left on its `clock`, a `team` (`home` or `away`) and an `action`:

    {"type":"basket", "player":"4", "points":2}      a free throw has 1 point
    {"type":"foul", "player":"4"}                    `team` is the one that fouled
    {"type":"substitution", "leaving":"4", "entering":"6"}
    {"type":"lineup_change", "leaving":["4","5"], "entering":["6","7"]}

A `lineup_change` has two lists of one length, from 1 to 5, with no number twice. Below,
"substitution" means either form.

Two entries agree if they come from different scorers, have the same period, team and action, and
their clocks are at most 5 seconds apart. They then become one official play, at the lead scorer's
clock. An entry that arrives after the referee has made its play official joins that play. Any other
entry waits, and doesn't count yet.

At a stoppage, the scorers needn't agree on who came on for whom, or send the same number of
entries. It's enough that they report the same players leaving and the same entering, and that each
sends the whole stoppage at one clock.

### Taking an entry back

A scorer withdraws a waiting entry of their own, however old, by sending `{"entry":3}`, and can then
send the right one. Once an entry is behind an official play, they have to ask the referee to strike
or correct that play.

### Settling and correcting

The referee finds the waiting entries under `disputes`. A dispute is a `conflict` between two
entries that look like one play, with their `differences`, or a single `unmatched` entry. Its
`may_repeat` lists official plays that it resembles. The referee can make five rulings:

| Ruling | What it does |
|-|-|
| `{"type":"accept", "entry":2, "over":1}` | Makes entry 2 official. `over`, which is optional, is the other scorer's losing entry |
| `{"type":"dismiss", "entry":3}` | Drops a waiting entry |
| `{"type":"add", "play":{…}, "over":[1,2]}` | Records a play that neither scorer got right. `over`, which is optional, lists their wrong entries for it |
| `{"type":"correct", "id":2, "play":{…}}` | Replaces an official play, which keeps its entries |
| `{"type":"strike", "id":2}` | Removes an official play, and dismisses its entries |

Plays at the same time go in the order that the lead scorer sent them, which is their *turn*. To
override a play's turn, give `accept`, `add` or `correct` the id of the play at the same time that
it comes `before`. A ruling that writes an impossible substitution gets 409.

### Flags

The reply to a ruling lists every play that's now `flagged`, and `plays` shows why. A flagged basket
or foul still counts, but a flagged substitution isn't made. A play's flags come in this order:

| Flag | Meaning |
|-|-|
| `not_on_court` | A player who scored, fouled or left wasn't on court |
| `already_on_court` | A player who came on was there already |
| `fouled_out` | A player who scored, fouled or came on had fouled out |
| `bonus_gained` | This foul earns free throws, and didn't when it was called or last let stand |
| `bonus_lost` | This foul no longer earns free throws, or this free throw belongs to such a foul |
| `no_foul` | This free throw has no foul by the other team within 5 seconds |
| `double_basket` | This basket has two or three points, and its team has another such earlier in the record, in that period and within 5 seconds |

A flag lasts until the record no longer calls for it, so the referee clears one by adding, striking
or correcting a play. Only a foul's changed bonus can be let stand, by sending `correct` with the
foul unchanged and no `before`.

## Limits

These are the cases in which the program can't tell what happened, or doesn't warn you.

**Scores**
- Without an `idempotency-key`, a repeated entry is taken for another play, since two free throws
  look just the same. Always send one.
- A play that's added without `over` still awaits the scorers' reports. If it's a first free throw,
  their reports of the second are taken for those, and a point is lost with no warning. So when you
  add a play in place of wrong entries, name them in `over`, and don't dismiss them.
- Adding a missed second free throw takes in a first that's still waiting, so only one counts, and
  `may_repeat` is empty. Accept the first before you add the second, or else add it again.
- An added play counts even if it's official already, as a second free throw must. Read `may_repeat`
  in the reply, and strike the new play if it's a repeat.
- An entry that's sent again after losing a dispute looks new. It's `unmatched`, its `may_repeat` is
  empty, and accepting it counts the play twice. Look at `plays` first, and dismiss the entry.
- An entry keeps waiting if it's too far from an official play, even if it agrees with a late report
  that joins that play. Accepting it would count the play twice, so dismiss it.
- `double_basket` also flags two real quick baskets, and lasts until one is struck or corrected. If
  both are real, leave the flag, since both count.
- A repeated foul or free throw isn't flagged as a repeat. Look for it in `plays`, and strike it.

**Substitutions, and plays at the same time**
- An entry that the lead scorer withdraws and sends again loses its turn. A foul can then follow the
  substitution that took its player off, and be flagged `not_on_court`. `correct` it with the same
  play, and the substitution's id as `before`.
- A player who comes on and shoots between two of the lead's substitutions that are then merged is
  flagged `not_on_court`, since the change has the later one's turn. `correct` the change with the
  same play, and the shot's id as `before`.
- One scorer's substitutions with different clocks are never taken together. Send a stoppage at one
  clock, or have the referee `add` the change `over` its entries.
- The scorers can agree on a stoppage that still waits. That happens if the stray entry that kept
  them apart is dismissed, or pairs off with one that the other scorer sends at another clock. `add`
  the change `over` their entries.
- A slip can leave the next quick stoppage waiting too, as can sending stoppages out of order.
  Settling the earlier one doesn't release it, so the referee has to `accept` or `add` it.
- A late report joins the first official play that it can, even if the referee wrote that for the
  next quick stoppage. Let a scorer catch up before you rule on stoppages that are seconds apart.

**Fouls and bonuses**
- A foul that one scorer missed, made up or withdrew can give a false bonus flag, or hide one. Check
  that team's later fouls in the period against the free throws that were taken, and let a foul
  stand if its flag is false.
- A `bonus_lost` can be cleared by accident. Sending a foul's correction twice lets it stand, unless
  the retry has the same `idempotency-key`. Striking the foul and adding it again clears it too. So
  mend a foul with `correct` and a key, and deal with its free throws while they're flagged.
- Correcting a foul keeps its bonus, even if that takes in an older entry. So if you add a foul
  wrongly, and then correct it to one that was waiting, a lost bonus isn't flagged. Accept the
  waiting entry instead, and correct that if it needs it.
- Some corrections flag nothing. A basket that's corrected to a foul isn't flagged for earning free
  throws, and a player who turns out to have fouled out isn't flagged just for staying on court
  until they were substituted. After a correction, read `earns_free_throws` and `disqualifies` in
  `plays`.
- A free throw is tied to its foul only by the clock. Striking one of two quick fouls may not flag
  its free throws, which then belong to the other, so check them and strike any that weren't due.
- There are no kinds of foul, such as technical ones, and each counts against its player and its
  team. Keep a foul that shouldn't count out of the record, and ignore `no_foul` on its free throws.

**Games and saved data**
- A game takes 1,000 entries from each scorer, counting dismissed and withdrawn ones, and 3,000
  rulings. Any more get 409. A real game needs far fewer. If a scorer runs out, the referee can
  accept the other's entries.
- A game's rosters, limits and crew can't be changed, and it's never closed or deleted. If they're
  wrong, set up another game. To hand a job to a stand-in, the league replaces that person's token.
- An earlier build may refuse the data once this one has opened it. Take a backup before you
  upgrade, in case you need to go back.

## The fine print

NOTES.md has the rules that must always hold, and the smaller ones that aren't here.

### Matching

An entry joins the first play in the record that it can, and only pairs off if there's none. Entries
pair off one to one, oldest first, unless they're substitutions that are held back.

Two substitutions have the same action if the same players leave and the same players enter, in
whatever order and form. That goes for disputes too. An entry is always shown as it was sent. A
substitution is made whole or not at all, judged by the court just before it, and in `on_court` each
entering player takes the place of the leaving one at the same position.

**A late report may come in parts.** A substitution entry also joins an official substitution of its
team and period within 5 seconds if its leaving and entering players are among the play's, and none
is named in an entry that the play already has from that scorer. That holds even after `over`.

**Whole accounts are compared.** A scorer's account of a stoppage is all their waiting substitutions
with one team, period and exact clock. Two scorers' accounts agree if they have the same team and
period, are at most 5 seconds apart, have the same players leaving and the same entering, five at
most of each, and neither names a player twice. After each substitution entry has joined, paired or
been left waiting, its scorer's account is compared with the other's, and the agreeing one that
isn't held back is taken. The two are merged into one `lineup_change` with all their entries. It
lists the lead's players in the order sent, and has the id, clock and turn of the lead's last entry
in it. No other account is compared, and a ruling never sets off a comparison.

**An earlier stoppage comes first.** Two substitutions don't pair off, and two accounts aren't
merged, while either one fits an account that the other's scorer has waiting at an earlier game time
than the other. It fits if that account has its team and period, is within 5 seconds of it, and
includes its leaving and entering players respectively. So with no slips, stoppages that are sent in
order, each at its own clock, count once however far one scorer is behind.

### Withdrawals

The reply to a withdrawal is 201, with the entry as it was sent and the status `withdrawn`. Like a
dismissed entry, it stays listed, is in no dispute, never matches again and can't be named in a
ruling. A withdrawal uses no id, isn't a ruling, and is allowed when its scorer is at the limit. It
never alters an official play. Once a substitution is withdrawn, what's left of its account is
compared, just as after an entry.

| Refusal | When |
|-|-|
| 403 `not_own_entry` | It's the other scorer's entry, whatever its status |
| 409 `not_waiting` | The id isn't an entry's, or the entry is already withdrawn or dismissed |
| 409 `play_needs_entry` | The entry is behind an official play |

### Rulings and disputes

The entries in `over` become the play's own, so those scorers' later reports never join it, except
as parts of a substitution. An id in `over` that isn't waiting, or is given twice, gets 409. Failing
that, two entries from one scorer get 422, unless the play and all that scorer's entries in `over`
are substitutions. So one ruling can settle a whole stoppage.

An entry that's accepted `over` the lead scorer's takes the lead's clock, and that entry's turn
among the plays at that time, if the two are in one period and at most 5 seconds apart. Otherwise it
keeps its own. Either way the play has the accepted entry's id. A play that's added `over` a lead's
entry takes that entry's turn, or the newest's if there are several, at the time that the referee
gave.

In the reply to `add`, `may_repeat` is the first five other official plays, in game order, that have
the same period, team and action and are within 5 seconds. A dispute's lists up to five official
plays that it resembles: first those in the same period as one of its entries and within 15 seconds
of it, and then the rest, each group in game order.

### Bonuses

A free throw belongs to one foul: the other team's nearest on the clock within 5 seconds, or on a
tie the earliest in the record.

`bonus_gained` and `bonus_lost` compare the record with how a foul was called:
- When a foul entry arrives, its team's fouls in that period are counted, if they're official or its
  scorer has them waiting, and aren't more than 5 seconds later in the game. It was called in the
  bonus if that count reaches the limit. Nothing changes that afterwards, even dismissing or
  withdrawing a foul that was counted.
- When a play becomes an official foul, by any route, it goes by its oldest entry that's a foul of
  its team and period within 5 seconds of it. With none, it goes by the official fouls before it.
- Correcting a foul keeps that, and sending it unchanged notes it afresh, from the official fouls
  before it.

So a bonus foul has `bonus_lost` while a foul that it needs is in dispute.

A game that an earlier build saved opens with the bonuses that it had noted or remembered. A waiting
foul with no remembered bonus goes by the official fouls before it when it becomes official.

## What's proved, and what's tested

Most of the rules for scoring, flagging, matching and correcting are proved, and so is who may
change a game. A proof holds for every input, of the calls that return. Signing in, passing requests
to the game and surviving a crash are only tested. Below, a game's *book* is its official record
with all its entries. Run `stet prove` for the proofs, and `stet test --scripts` for the tests.

**Proved of what's shown,** for any book:
- The scoreboard is what the official plays come to, however they came to be official: each
  player's points and fouls, who has fouled out, who is on court and must leave, and each period's
  fouls and bonus. So after a correction, it's as if the record had been right all along.
- A team's total is the sum of its players' points, and it has five different players on court. A
  player who has fouled out and left is never on court later in the record. No substitution is
  partly made.
- Just the right fouls earn free throws or put a player out, and just the impossible substitutions
  aren't made.
- Each official play has just the flags that the table of flags gives it. For `bonus_gained` and
  `bonus_lost`, that's going by the bonus that was noted for the foul.
- Every entry is listed once, as waiting, dismissed, withdrawn or behind its play.
- Every waiting entry is in one dispute. A conflict is two scorers' entries that look alike. Two
  such entries are only kept apart if one of them is in a conflict that's at least as close a fit.
  Its `may_repeat` is the first five plays that resemble one of its entries and have none from that
  scorer, with those within 15 seconds first.
- An added play's `may_repeat` is just the plays described above.

**Proved of the book:**
- An entry is refused just if its player isn't on the roster or its scorer is at the limit. Counting
  toward that limit is only tested.
- An entry joins an official play that has none from its scorer, if it agrees with that play or with
  one of its entries. That holds even if it was really for another play, such as a second free
  throw. A part of a substitution joins as described above.
- Any other entry makes one play with an agreeing entry that the other scorer has waiting, and that
  isn't held back, or else waits. Which of several it joins or pairs with is only tested.
- No entry is ever lost, copied or changed. A scorer's further entries for one play are all
  substitutions.
- After a substitution entry, its scorer's account at that clock becomes a play just if it agrees
  with one of the other scorer's, and they aren't held back. The play is as described above, given
  that waiting entries are kept oldest first, which is only tested. No other account is compared, so
  two can agree and still wait.
- A withdrawal is refused just in the cases above, and then changes nothing. Which refusal it gets
  is only tested. Otherwise it withdraws just the entry that it names, and compares a substitution's
  account as an entry does. It alters no official play.
- Each ruling writes or removes the play or entry that it names, and leaves the other plays as they
  were. A refused one changes nothing. An entry that's named in `over` was waiting, and is moved to
  the play that the ruling writes.
- The record stays in game order, and plays at the same time keep their turns. An agreed play's turn
  is when the lead sent its entry, and one that's ruled `over` the lead's entry takes its clock or
  turn as described above.
- A ruling's `before` is obeyed, and a correction that keeps its time keeps its place. Where a later
  play goes beside one that was placed with `before` is only tested.
- A foul entry's count, and the bonus that's noted when a play becomes an official foul or is
  corrected, follow the three rules above. That this comes to what was called on court, whichever
  scorer is behind, is only tested, on games in which no foul is missed, made up or withdrawn.
- The referee never writes an impossible substitution. A play that they write leaves no agreeing
  entry waiting from a scorer that it lacks, and no part that could join it. That it takes in no
  others, and in what order, is only tested.
- Up to the game's limit on rulings, one is carried out if any entry that it names is waiting, any
  play that it names is official, it has no `over` or `before`, and any play that it writes is a
  basket or a foul by a player on the roster. When others are refused is only tested.

**Proved of every route,** taking the store library's word for how it keeps rows:
- Only the league changes people or sets up a game, and only a game's crew changes its book.
- A scorer can only add or withdraw an entry of their own. That makes a play official only along
  with an agreeing entry that the other scorer had waiting, or as a `lineup_change` whose every
  player both scorers reported leaving or entering. It alters or drops no other play or entry.
- Only its sender can withdraw an entry, and only while it waits. A withdrawn one is never altered
  or removed.
- The referee can't change the book without adding to its rulings. Nobody else can add to those,
  and a ruling is never altered.
- A ruling that's logged is the one that was made, and it loses or invents no entry.

All but the last of those five are also checked on every write.

**Only tested.** The proofs stop at the functions that change and show a book, and at the stored
rules, so these rest on tests:
- That a route gives the book the play, withdrawal or ruling that it was sent, saves what it
  acknowledges, and sends what the book shows, including a ruling's `flagged` and `may_repeat`.
  Generated requests are compared with a book that's kept beside the server.
- That each basket and foul counts once however the scorers' reports interleave, as does each
  stoppage that's sent in order, however they pair and split it and however soon the next one comes,
  and that no id is used twice. Generated games are also compared, step by step, with a plain
  scorebook in src/model.tests.
- That no play ever has a withdrawn entry, over a whole game. The proofs show that each step moves
  entries and never copies them, but not that their ids differ.
- Which of two equally close rivals a conflict picks, its `differences`, and the order of entries,
  disputes and players.
- Sign-in, revoking a token even as it's being used, and that no reply tells anyone but the league
  who has been added or whose token has been revoked.
- That acknowledged writes survive crashes and disk faults, and that a retry doesn't count twice.
- That a game from an earlier build keeps its plays and bonuses.
- The largest game, and the example above, through the built server.
