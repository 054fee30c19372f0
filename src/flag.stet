// The reasons why an official play may look wrong.
import json { Json }

// A play's flags come in this order.
pub type Flag =
  | not_on_court      // A player who scored, fouled or left wasn't on court.
  | already_on_court  // A player who came on was there already.
  | fouled_out        // A player who scored, fouled or came on had fouled out.
  | bonus_gained      // This foul earns free throws, and didn't when it was called.
  | bonus_lost        // This foul no longer earns free throws, or this is one of them.
  | no_foul           // This free throw has no foul near it.
  | double_basket     // This basket may be one that has already counted.

pub Flag is Json

pub spec fn flag_if(holds: Bool, flag: Flag) -> [Flag] {
  if holds { [flag] } else { [] }
}
