import ./deals { HandSize }

test "a match worked by hand" {
  // The Strongman dodges the 8 and the 1, and plays 7 to leave 12. The Hoarder's spare 5 leaves 8.
  // Now the 8 leaves 10 and the 1 leaves 3, and the Monitor holds neither the 4 nor the 9.
  deal = Deal { divisor: 13, opening: 98, escapist: [1, 7, 8], monitor: [2, 5, 5] }
  played = play(deal, :strongman, :hoarder)
  expect played.turns.map(turn => turn.card) == [7, 5, 8, 2, 1, 5]
  expect played.end.sum.dividend == 98758215 and played.winner == :escapist
  expect played.tightness() == Tightness { near_misses: 1, cards_dodged: 2, turns: 6 }
}

test "Madame gets away from the Strongman by passing up a trap" {
  // At 604846 she holds 7 and 9, and he holds 2 and 4. His 4 would catch her after the 7.
  deal = Deal { divisor: 17, opening: 60, escapist: [4, 4, 7, 9], monitor: [2, 4, 6, 8] }
  played = play(deal, :madame, :strongman)
  expect played.turns.map(turn => turn.card) == [4, 8, 4, 6, 9, 4, 7, 2]
  expect played.winner == :escapist
}

test "near misses count for more than cards dodged, and those for more than length" {
  middle = Tightness { near_misses: 2, cards_dodged: 5, turns: 8 }
  expect middle < Tightness { near_misses: 3, cards_dodged: 3, turns: 6 }
  expect middle < Tightness { near_misses: 2, cards_dodged: 6, turns: 4 }
  expect middle < Tightness { near_misses: 2, cards_dodged: 5, turns: 9 }
}

test "the turns retell the match, and each act plays its own side" (
  seed: Int,
  hand_size: HandSize,
  escapist: Act,
  monitor: Act,
) {
  deal = deals.deal(seed, 1, hand_size)
  played = play(deal, escapist, monitor)
  var game = Chase(deal)
  for number, turn in played.turns {
    expect turn.before == game
    expect turn.card == [escapist, monitor][number % 2].choose(game)
    game = game.after(turn.card)
  }

  expect game == played.end
}

test "he always survives a near miss, and the Monitor's reply to it" (
  seed: Int,
  hand_size: HandSize,
  escapist: Act,
  monitor: Act,
) {
  deal = deals.deal(seed, 1, hand_size)
  played = play(deal, escapist, monitor)
  var dividend: Int = deal.opening
  for number, turn in played.turns {
    // Tries each of his cards and each reply on the whole dividend, with no use of the working.
    deadly = turn.before.escapist.filter(card => {
      next = 10 * dividend + card
      next % deal.divisor == 0
        or turn.before.monitor.any(reply => (10 * next + reply) % deal.divisor == 0)
    })

    survived = played.winner == :escapist or played.turns.size > number + 2
    expect turn.is_near_miss() == (number % 2 == 0 and survived and not deadly.is_empty())
    dividend = 10 * dividend + turn.card
  }
}

// 50 leaves 11, so the 7 is fatal at first. A 1 is a trap, since it makes the 8 fatal.
const lesson = Deal { divisor: 13, opening: 50, escapist: [1, 4, 7, 9], monitor: [0, 3, 5, 8] }

fn against_madame(moves: [Digit]) -> Match {
  play_moves(lesson, :pupil("Ada"), :act(:madame), moves)
}

fn between_pupils(moves: [Digit]) -> Match {
  play_moves(lesson, :pupil("Ada"), :pupil("Ben"), moves)
}

test "a match waits for a pupil whose moves have run out, once any act has replied" {
  expect against_madame([]).turns.is_empty() and against_madame([]).winner is none
  waiting = against_madame([4])
  expect waiting.turns.map(turn => turn.card) == [4, 0] and waiting.winner is none
  expect play_moves(lesson, :act(:madame), :pupil("Ben"), []).turns.size == 1
}

test "a pupil may play the fatal digit, or pass up a catch" {
  expect against_madame([7]).winner == :monitor
  expect between_pupils([1, 8]).winner == :monitor
  spared = between_pupils([1, 0])
  expect spared.winner is none and not spared.turns[0].is_near_miss()
}

test "a card that isn't held is refused, and so are moves after the end" {
  expect against_madame([4, 4]) fails :not_held(3, "Ada", 4, [1, 7, 9])
  expect between_pupils([4, 9, 1]) fails :not_held(2, "Ben", 9, [0, 3, 5, 8])
  expect against_madame([1, 9, 4]) fails :left_over(2, [9, 4])
  expect play_moves(lesson, :act(:parrot), :act(:parrot), [4]) fails :left_over(_, [4])
}

test "pupils who copy the acts' cards play the same match" (
  seed: Int,
  hand_size: HandSize,
  escapist: Act,
  monitor: Act,
) {
  deal = deals.deal(seed, 1, hand_size)
  turns = play(deal, escapist, monitor).turns
  his = turns.filter(turn => turn.before.mover() == :escapist).map(turn => turn.card)
  hers = turns.filter(turn => turn.before.mover() == :monitor).map(turn => turn.card)
  expect play_moves(deal, :pupil("Ada"), :act(monitor), his).turns == turns
  expect play_moves(deal, :act(escapist), :pupil("Ben"), hers).turns == turns
  expect play_moves(deal, :pupil("Ada"), :pupil("Ada"), turns.map(turn => turn.card)).turns == turns
}
