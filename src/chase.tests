import ./staging { staged }

// 98 leaves 7, so the 8 is fatal at first.
const sample = Deal { divisor: 13, opening: 98, escapist: [7, 7, 8], monitor: [0, 1, 6] }

test "the Escapist starts, and a turn uses up one card" {
  expect staged(sample, []).mover() == :escapist
  game = staged(sample, [7])
  expect game.escapist == [7, 8] and game.choices() == [0, 1, 6]
  expect game.mover() == :monitor and game.winner() is none
}

test "he's caught when the sum comes out even, whoever brought the digit down" {
  expect staged(sample, [8]).winner() == :monitor  // 988 is 76 × 13.
  expect staged(sample, [7, 6, 8, 0, 7]).winner() is none
  expect staged(sample, [7, 6, 7, 0, 8, 1]).winner() == :escapist
  expect staged(Deal { ..sample, escapist: [1, 7, 8] }, [7, 6, 1]).winner() == :monitor
}

test "the very last card can catch him" {
  deal = Deal { divisor: 13, opening: 98, escapist: [2], monitor: [1] }
  expect staged(deal, [2]).winner() is none
  expect staged(deal, [2, 1]).winner() == :escapist
  expect staged(Deal { ..deal, monitor: [8] }, [2, 8]).winner() == :monitor  // 9828 is 756 × 13.
}
