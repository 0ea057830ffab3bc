import ./deals { Deal }
import ./staging { staged }

// 98 leaves 7. The 8 makes 78, which is 6 × 13. A 1 leaves 6, and the Monitor's 5 then makes 65.
const sample = Deal { divisor: 13, opening: 98, escapist: [1, 7, 8], monitor: [2, 5, 6] }

test "the fatal digit is deadly, and so is a card that sets up the Monitor" {
  turn = Turn { before: staged(sample, []), card: 7 }
  expect turn.deadly_cards() == [1, 8] and turn.is_near_miss()
}

test "playing a deadly card isn't a near miss" {
  expect not Turn { before: staged(sample, []), card: each(1, 8) }.is_near_miss()
}

test "a remainder of 1 isn't a near miss if no card could have finished him" {
  deal = Deal { ..sample, escapist: [7, 9], monitor: [2, 6] }
  turn = Turn { before: staged(deal, []), card: 9 }
  expect turn.after().sum.remainder == 1 and not turn.is_near_miss()
}

test "nor is a fatal digit that the Escapist holds on the Monitor's turn" {
  deal = Deal { ..sample, escapist: [1, 5], monitor: [2, 6] }
  turn = Turn { before: staged(deal, [1]), card: 2 }
  expect turn.before.sum.fatal_digit() == 5 and not turn.is_near_miss()
}
