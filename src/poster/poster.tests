import ../acts { Act }
import ../deals { HandSize }
import ../tournament { Program }

// Featured matches are mostly long ones, so this draws ordinary ones too. Drawing checks that each
// animation's times are in order.
test "any match can be drawn" (seed: Int, hand_size: HandSize, escapist: Act, monitor: Act) {
  featured = matches.play(deals.deal(seed, 0, hand_size), escapist, monitor)
  program = Program { seed, deal_count: 1, hand_size }
  poster = draw_tournament(Results { program, match_count: 1, scores: [], featured })
  expect poster.contains("ESCAPED!") == (featured.end.sum.remainder != 0)
  expect poster.contains("CAUGHT!") == (featured.end.sum.remainder == 0)
  expect poster.count("PHEW!") == featured.tightness().near_misses
}

test "a catch on the very first turn can be drawn" {
  deal = deals.Deal { divisor: 13, opening: 98, escapist: [8, 8, 8], monitor: [1, 2, 3] }
  expect stage.draw(matches.play(deal, :coward, :parrot), [])
    .text()
    .contains("988 ÷ 13 = 76 exactly")
}

test "a single match has each slip's line, and the inquest in place of the standings" {
  deal = deals.Deal { divisor: 19, opening: 58, escapist: [4, 7, 8, 8], monitor: [1, 2, 4, 9] }
  played = matches.play_moves(deal, :pupil("Tom & Zoë"), :pupil("<Ben>"), [8, 9, 8, 2, 7, 4, 4, 1])
  poster = draw_single_match(played, Inquest(played))
  expect poster.contains("Tonight! Tom &amp; Zoë flees &lt;Ben&gt;")
  expect poster.count("Slip!") == 4 and poster.count("Near miss!") == 1
  expect poster.contains(">Slip! 4 or 7 would have won.<")
  expect poster.contains(">With best play, the Escapist wins this deal.<")
  expect poster.contains(">4 slips. The match was decided at turn 6.<")
  expect not poster.contains("STANDINGS")
  expect poster.count("red slip") == 4 + 1  // The legend has one too.
}

// At the usual size, Chromium draws this line to within four pixels of the frame.
test "the billing shrinks when Madame flees herself" {
  played = matches.play(deals.deal(1, 0, 3), :madame, :madame)
  expect top_billing(played).text().contains(`font-size="20"`)
}
