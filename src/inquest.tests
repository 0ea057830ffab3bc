import ./acts { Act }
import ./deals { Deal }

fn between_pupils(deal: Deal, moves: [Digit]) -> Inquest {
  Inquest(matches.play_moves(deal, :pupil("Ada"), :pupil("Ben"), moves))
}

test "the win can change hands several times" {
  deal = Deal { divisor: 19, opening: 58, escapist: [4, 7, 8, 8], monitor: [1, 2, 4, 9] }
  expect between_pupils(deal, [8, 9, 8, 2, 7, 4, 4, 1]) == Inquest {
    favorite: :escapist,
    slips: [
      Slip { turn: 1, winning_digits: [4] },
      Slip { turn: 2, winning_digits: [4] },
      Slip { turn: 3, winning_digits: [4, 7] },
      Slip { turn: 6, winning_digits: [1] },
    ],
  }
}

// 98 leaves 7, so the 8 is fatal. A 7 leaves 12, which no digit can finish.
test "a winning digit is named once, however many copies he holds" {
  deal = Deal { divisor: 13, opening: 98, escapist: [7, 7, 8], monitor: [0, 0, 0] }
  expect between_pupils(deal, [8]).slips == [Slip { turn: 1, winning_digits: [7] }]
}

test "a player with no winning card can't slip" {
  deal = Deal { divisor: 13, opening: 98, escapist: [1, 1, 8], monitor: [5, 5, 5] }
  expect between_pupils(deal, [8]) == Inquest { favorite: :monitor, slips: [] }
}

// A 1 leaves 6, and then the 5 is fatal. A 6 leaves 1 instead, and his next 1 makes the 7 fatal.
test "passing up a catch isn't a slip if the Monitor can still force one" {
  deal = Deal { divisor: 13, opening: 98, escapist: [1, 1, 1], monitor: [5, 6, 7] }
  expect between_pupils(deal, [1, 6]).slips == []
}

test "each slip hands the win over, so the favorite wins after an even number of them" {
  deal = deals.deal(2, each(0..5), 5)
  played = matches.play(deal, each(Act.all), each(Act.all))
  inquest = Inquest(played)
  expect (played.winner == inquest.favorite) == (inquest.slips.size % 2 == 0)
}
