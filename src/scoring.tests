// Generated requests go to the server, and to a book that's kept beside it.
import server/scenarios { power_loss, start }
import ./book { Seat }
import ./gym { Gym, expect_refused, new_game, open_gym }
import ./main { with_server }
import ./play { Period, Points, SecondsLeft }
import ./samples {
  accepting, adding, basket, by_away, correcting, dismissing, foul, in_period, striking,
  substitution,
}
import ./setup { Setup }

// A play at any time in a game. Player 6 is on the home bench, and 7 isn't on a roster.
type Number = Int where 5 <= it <= 7

type Deed = scores(Points) | fouls | comes_on
data AnyPlay { period: Period, clock: SecondsLeft, is_away: Bool, number: Number, deed: Deed }

fn AnyPlay.play(self) -> Play {
  prefix = if @is_away { "1" } else { "" }
  player = "{prefix}{@number}"
  play = in_period(@period, match @deed {
    :scores(points) => basket(@clock, player, points)
    :fouls => foul(@clock, player)
    :comes_on => substitution(@clock, "{prefix}1", player)
  })

  if @is_away { by_away(play) } else { play }
}

type EarlyId = Int where 1 <= it <= 4
type Lag = Int where 0 <= it <= 6
type EarlyIds = List<EarlyId> where it.size <= 3

type Call =
  | enter(Seat, AnyPlay)
  | agree(AnyPlay)
  | withdraw(Seat, EarlyId)
  | accept(EarlyId, EarlyId?)
  | dismiss(EarlyId)
  | add(AnyPlay, EarlyIds?)
  | add_again(EarlyId, Lag)
  | correct(EarlyId, AnyPlay)
  | strike(EarlyId)
  | lose_power

type Calls = List<Call> where it.size <= 12

// What the server should have, going by the requests that it was sent.
data Shadow { setup: Setup, book: Book = Book(), log: List<LoggedRuling> = [] }

fn Shadow.enter(edit self, gym: Gym, seat: Seat, play: Play) {
  reply = gym.send(if seat is :lead { gym.lee } else { gym.sam }, play)
  id = @book.enter(@setup, seat, play) catch refusal { return expect_refused(reply, refusal) }
  expect views.entries(@book).first_where(it => it.id == id) == json.decode<EntryView>(reply.body)
}

fn Shadow.withdraw(edit self, gym: Gym, seat: Seat, id: Int) {
  reply = gym.withdraw(if seat is :lead { gym.lee } else { gym.sam }, id)
  @book.withdraw(seat, id) catch refusal { return expect_refused(reply, refusal) }
  expect views.entries(@book).first_where(it => it.id == id) == json.decode<EntryView>(reply.body)
}

fn Shadow.rule(edit self, gym: Gym, ruling: Ruling) {
  reply = gym.rule(ruling)
  earlier = views.plays(@setup, @book)
  play_id = @book.rule(@setup, ruling) catch refusal { return expect_refused(reply, refusal) }
  flagged = views.plays(@setup, @book).filter(it => it.flags.size > 0).map(it => it.id)
  expect reply.status() == 201 and reply.json_at("flagged") == json.encode(flagged)
  if play_id is some(id) { expect reply.int_at("play_id") == id }
  if ruling is :add(add) {
    alike = earlier.filter(it => it.play.agrees_with(add.play)).map(it => it.id)
    expect json.decode<List<Int>>(reply.json_at("may_repeat")) == alike.first_items(5)
  } else {
    expect not reply.body.contains("may_repeat")
  }

  @log.push(LoggedRuling { at: Moment.epoch(), ruling, play_id })
}

fn Shadow.expect_shown(self, gym: Gym) {
  expect gym.read("scoreboard").body == json.encode(views.scoreboard(@setup, @book))
  expect gym.read("plays").json_at("plays") == json.encode(views.plays(@setup, @book))
  expect gym.read("entries").json_at("entries") == json.encode(views.entries(@book))
  expect gym.read("disputes").json_at("disputes") == json.encode(disputes.list(@book))
  logged = json.decode<List<LoggedRuling>>(gym.read("rulings").json_at("rulings"))
  expect logged.map(it => LoggedRuling { ..it, at: Moment.epoch() }) == @log
}

// The claims stop at the book. This covers the routes that feed it and that send what it shows.
test "the server keeps just what it was sent, in the game that it was sent for" (calls: Calls)
    with scenarios {
  set_time_limit(5m)
  with_server(() => {
    gym = open_gym()
    other = gym.with_another_game(new_game)
    blank = Shadow { setup: json.decode<Setup>(new_game) }
    var shadow = copy blank
    for call in calls {
      match call {
        :enter(seat, sent) => shadow.enter(gym, seat, sent.play())
        :agree(sent) => for seat in Seat.all { shadow.enter(gym, seat, sent.play()) }
        :withdraw(seat, id) => shadow.withdraw(gym, seat, id)
        :accept(entry, over) => shadow.rule(gym, accepting(entry, over: over))
        :dismiss(entry) => shadow.rule(gym, dismissing(entry))
        :add(sent, named) => {
          over = named.map(ids => ids.map(id => Int(id)))
          shadow.rule(gym, adding(sent.play(), over: over))
        }
        :add_again(nth, lag) => if shadow.book.plays().first_items(nth).last() is some(last) {
          play = Play { ..last, clock: (last.clock - lag).abs() }
          shadow.rule(gym, adding(play))
        }
        :correct(id, sent) => shadow.rule(gym, correcting(id, sent.play()))
        :strike(id) => shadow.rule(gym, striking(id))
        :lose_power => {
          power_loss()
          start([])
        }
      }
    }

    shadow.expect_shown(gym)
    blank.expect_shown(other)
  })
}
