// When each thing happens in the replay, in milliseconds.
import ../danger { Turn }
import ../inquest { Slip, slip_at }
import ../matches { Match }
import ./motion { Reel }

// One turn, which makes this step of the sum. The times are in the order that things happen.
pub data Cue {
  turn: Turn,
  slip: Slip?,
  step: Int,
  starts: Int,   // The spotlight finds the fatal digit.
  picks: Int,    // A card leaves the hand.
  joins: Int,    // Its digit joins the dividend, and begins to fall.
  divides: Int,  // It's down, the product is written, and the rope begins to unroll.
  leaps: Int,    // The rope is taut, and the acrobat jumps.
  lands: Int,    // The new remainder is written, and the next turn starts.
}

// Whether its caption has a line about a near miss or a slip.
fn Cue.has_remark(self) -> Bool { @turn.is_near_miss() or @slip is not none }

pub data Cues { turns: List<Cue>, finale: Int, reel: Reel }

// The pause before a choice is longer when there's more to fear or to read. The caption that's up
// then is the previous turn's, or at first the two lines of rules.
const plain_pause = 1800
const danger_pause = 3000
const finale_length = 10_000

pub fn Cues.new(played: Match, slips: [Slip]) -> Cues {
  var turns = List<Cue>(), starts = 0
  for index, turn in played.turns {
    step = index + 1
    has_more_to_read = if turns.last() is some(previous) { previous.has_remark() } else { true }
    is_tense = has_more_to_read or not turn.deadly_cards().is_empty()
    picks = starts + if is_tense { danger_pause } else { plain_pause }
    cue = Cue {
      turn,
      slip: slip_at(slips, step),
      step,
      starts,
      picks,
      joins: picks + 550,
      divides: picks + 1100,
      leaps: picks + 1500,
      lands: picks + 2100,
    }

    starts = cue.lands
    turns.push(cue)
  }

  Cues { turns, finale: starts, reel: Reel { length: starts + finale_length } }
}
