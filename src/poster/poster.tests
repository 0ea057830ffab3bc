import ../acts { Act }
import ../deals { HandSize }
import ../tournament { Program }

// Featured matches are mostly long ones, so this draws ordinary ones too. Drawing checks that each
// animation's times are in order.
test "any match can be drawn" (seed: Int, hand_size: HandSize, escapist: Act, monitor: Act) {
  featured = matches.play(deals.deal(seed, 0, hand_size), escapist, monitor)
  program = Program { seed, deal_count: 1, hand_size }
  poster = draw(Results { program, match_count: 1, scores: [], featured })
  expect poster.contains("ESCAPED!") == (featured.end.sum.remainder != 0)
  expect poster.contains("CAUGHT!") == (featured.end.sum.remainder == 0)
  expect poster.count("PHEW!") == featured.tightness().near_misses
}

test "a catch on the very first turn can be drawn" {
  deal = deals.Deal { divisor: 13, opening: 98, escapist: [8, 8, 8], monitor: [1, 2, 3] }
  expect stage.draw(matches.play(deal, :coward, :parrot)).text().contains("988 ÷ 13 = 76 exactly")
}
