// A game's scorebook: the official record, and the entries that haven't reached it. An entry is
// moved and never copied, so it can't stand behind two plays. This file has the types, and each
// part has one subject, with its code first and then the terms that its claims use.
part bonuses, holding_back, matching, placing, rulings, stoppages, upgrade, withdrawals

import json { Json }
import server/store
import ./play {
  Action, LineupChange, Play, agreeing_seconds, have_lineup_size, is_among, is_same_action,
  name_nobody_twice,
}
import ./replay { is_bonus_foul, is_possible, replay }
import ./scorers
import ./setup { Jersey, Setup, Side }

pub type Seat = lead | second
pub Seat is Json

pub data Entry {
  id: Int,
  seat: Seat,
  play: Play,

  // For a foul, the number of its team's fouls in that period that its scorer knew of on sending
  // it. It's none for any other play, and may be for a foul that an earlier build saved.
  fouls_before: Int? = none,
}

pub Entry is Json { skip fouls_before }
pub Entry is store.Row

// A play in the official record, with each scorer's entries for it. It has the id of the entry
// whose description it took, or a new one from the same series if the referee added it.
pub data Recorded {
  id: Int,
  play: Play,
  entries: List<Entry>,

  // Whether it's a foul that earned free throws when it was called, or when the referee last let it
  // stand. bonuses.stet works that out.
  was_in_bonus: Bool = false,

  // Whether the referee chose its place among the plays at the same time, with `before`.
  is_placed: Bool = false,

  // The id of the lead scorer's entry, if this play was ruled over it and took its turn.
  lead_turn: Int? = none,
}

pub fn Recorded.lacks(self, seat: Seat) -> Bool { not @entries.any(entry => entry.seat == seat) }

pub type Book {
  pub readonly record: List<Recorded> = [],  // in the order that they happened
  pub readonly waiting: List<Entry> = [],    // oldest first
  pub readonly dismissed: List<Entry> = [],
  pub readonly last_id: Int = 0,
  pub readonly withdrawn: List<Entry> = [],
}
  // The record is in game order.
  claim every at in 1..@record.size {
    @record[at - 1].play.period < @record[at].play.period
      or (@record[at - 1].play.period == @record[at].play.period
        and @record[at - 1].play.clock >= @record[at].play.clock)
  }

  // Only substitutions come in parts.
  claim every recorded in @record { has_one_report_each(recorded.entries) }

pub Book is Equal

// Why an entry, a withdrawal or a ruling is refused.
pub type Refusal =
  | not_on_roster
  | too_many_entries
  | not_waiting
  | no_such_play
  | same_scorer
  | not_simultaneous
  | impossible_substitution
  | not_own_entry
  | play_needs_entry

pub fn Book.new() -> Book { Book {} }
pub fn Book.is_blank(self) -> Bool { @last_id == 0 }
pub fn Book.plays(self) -> List<Play> { @record.map(it => it.play) }

fn Book.count_entries(self, is_wanted: fn(Entry) -> Bool) -> Int {
  @record.sum(recorded => recorded.entries.count(is_wanted))
    + @waiting.count(is_wanted)
    + @dismissed.count(is_wanted)
    + @withdrawn.count(is_wanted)
}

fn Book.take_waiting(edit self, id: Int) -> Entry {
  at = @waiting.find_where(entry => entry.id == id) else fail Refusal.not_waiting
  @waiting.remove(at)
}

// Terms that the parts' claims share.

// Any entry that follows another from its scorer is a substitution.
spec fn has_one_report_each(entries: [Entry]) -> Bool {
  every at, entry in entries {
    entry.play.action.is_substitution() or every i in 0..at { entries[i].seat != entry.seat }
  }
}

// How many times the book has this entry, behind a play, waiting, dismissed or withdrawn.
pub spec fn Book.copies(self, entry: Entry) -> Int {
  @record.sum(recorded => recorded.entries.count(it => it == entry))
    + @waiting.count(it => it == entry)
    + @dismissed.count(it => it == entry)
    + @withdrawn.count(it => it == entry)
}

pub spec fn plays_of(record: [Recorded]) -> [Play] { record.map(it => it.play) }

spec fn without(record: [Recorded], at: Int) -> [Recorded] {
  if 0 <= at < record.size { record[..at] + record[at + 1..] } else { record }
}
