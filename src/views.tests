// Generated games, checked against a plain model and against the same game played without mistakes.
import ./model
import ./samples { agreed_book, correcting, decide, small_game }
import ./sketches { Sketch }
import ./twins { Step, game_under_way }

test "an entry that's named in `over` belongs to that play, and its scorer has no other basket or foul there" (
  steps: List<Step>,
) {
  var twins = game_under_way(), owners = Map<Int, Int>()
  for step in steps {
    twins.take_step(step)
    match twins.last_ruling {
      some(:accept(accept)) => if accept.over is some(id) { owners[id] = accept.entry }
      some(:add(add)) => for id in add.over else [] { owners[id] = twins.book.last_id }
      some(:strike(strike)) => owners.retain((_, owner) => owner != strike.id)
      else => {}
    }

    shown = entries(twins.book)
    for id, owner in owners {
      seat = shown.first_where(it => it.id == id)?.seat
      own = shown.filter(it => it.play_id == owner and it.seat == seat)
      expect own.filter(it => it.id == id or model.moves(it.play) is none).map(it => it.id) == [id]
    }
  }
}

test "a corrected game comes out as if it had been right all along" (
  earlier: List<Sketch>,
  mistake: Sketch,
  truth: Sketch,
  later: List<Sketch>,
) {
  expect_put_right(earlier, mistake, truth, later)
}

test "a correction flags just the fouls and free throws whose bonus it changes" (
  earlier: List<Sketch>,
  mistake: Sketch,
  truth: Sketch,
  later: List<Sketch>,
) {
  expect_put_right(
    earlier.map(it => it.near_bonus()),
    mistake.near_bonus(),
    truth.near_bonus(),
    later.map(it => it.near_bonus()),
  )
}

fn expect_put_right(earlier: [Sketch], mistake: Sketch, truth: Sketch, later: [Sketch]) {
  sent = (earlier + [mistake] + later).map(it => it.play())
  right = agreed_book((earlier + [truth] + later).map(it => it.play()))
  var book = agreed_book(sent)
  id = 2 * earlier.size + 1
  wanted = plays(small_game(), right)
  decide(edit book, correcting(id, truth.play())) catch refusal {
    expect refusal is :impossible_substitution
      and wanted.any(it => it.id == id and not it.is_applied)
    return
  }

  expect scoreboard(small_game(), book) == scoreboard(small_game(), right)
  is_mended_foul = mistake.move is :fouls and truth.move is :fouls and mistake != truth
  judged_afresh = if is_mended_foul { none } else { some(id) }
  expect plays(small_game(), book) == with_history(wanted, sent, judged_afresh)
}

// Two flags say that a bonus has changed, so they rightly depend on how the record came about. This
// gives a clean game the ones that it should have if `sent` was played and one play was corrected.
fn with_history(clean: [PlayView], sent: [Play], judged_afresh: Int?) -> List<PlayView> {
  changed = clean.filter(
    it => it.id != judged_afresh
      and it.earns_free_throws != model.is_called_in_bonus(sent[..it.id / 2], sent[it.id / 2])
  )

  clean.map(view => {
    var flags = view.flags.filter(it => it is not (:bonus_gained | :bonus_lost))
    cause = model.foul_for(view.play, clean.map(it => it.play)).map(at => clean[at].id)
    for whistle in changed {
      if whistle.id == view.id {
        flags.push(if whistle.earns_free_throws { :bonus_gained } else { :bonus_lost })
      } else if not whistle.earns_free_throws and cause == whistle.id {
        flags.push(:bonus_lost)
      }
    }

    PlayView { ..view, flags }
  })
}
