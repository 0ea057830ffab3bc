// Where a match was lost: the turns on which a player threw away a win.
import ./chase { Chase, Role }
import ./danger { Turn }
import ./division { Digit }
import ./matches { Match }
import ./solver { Solver, best_play_winner }

// The turn is counted from 1. The digits are those that would have won, lowest first.
pub data Slip { turn: Int, winning_digits: List<Digit> }

// The favorite is the side that wins the deal with best play.
pub data Inquest { favorite: Role, slips: List<Slip> }

// The player to move holds this card, and can force a win after it.
spec fn wins(game: Chase, card: Digit) -> Bool {
  game.winner() is none
    and game.choices().has(card)
    and best_play_winner(game.after(card)) == game.mover()
}

spec fn is_slip(turn: Turn) -> Bool {
  not wins(turn.before, turn.card) and any card: Digit { wins(turn.before, card) }
}

// Each winning digit is there once, lowest first, and no other is.
spec fn names_the_winners(digits: [Digit], game: Chase) -> Bool {
  (every digit: Digit { digits.has(digit) == wins(game, digit) })
    and every i in 1..digits.size { digits[i - 1] < digits[i] }
}

spec fn is_real(slip: Slip, played: Match) -> Bool {
  1 <= slip.turn <= played.turns.size
    and is_slip(played.turns[slip.turn - 1])
    and names_the_winners(slip.winning_digits, played.turns[slip.turn - 1].before)
}

pub fn Inquest.new(played: Match) -> Inquest {
  claim result.favorite == best_play_winner(Chase(played.end.deal))

  claim every slip in result.slips { is_real(slip, played) }

  // None is missed, and they're listed once each, in the order of play.
  claim every i, turn in played.turns {
    if is_slip(turn) {
      any slip in result.slips { slip.turn == i + 1 }
    }
  }

  claim every i in 1..result.slips.size { result.slips[i - 1].turn < result.slips[i].turn }

  var solver = Solver(), slips = List<Slip>()
  for index, turn in played.turns {
    invariant every slip in slips { slip.turn <= index and is_real(slip, played) }
    invariant every i in 0..index {
      if is_slip(played.turns[i]) {
        any slip in slips { slip.turn == i + 1 }
      }
    }

    winning_digits = find_winning_digits(edit solver, turn.before)
    if not winning_digits.is_empty() and not winning_digits.has(turn.card) {
      prove wins(turn.before, winning_digits[0])
      slips.push(Slip { turn: index + 1, winning_digits })
    }
  }

  Inquest { favorite: solver.winner(Chase(played.end.deal)), slips }
}

pub fn slip_at(slips: [Slip], turn: Int) -> Slip? { slips.first_where(slip => slip.turn == turn) }

fn find_winning_digits(edit solver: Solver, game: Chase) -> List<Digit> {
  require game.winner() is none
  claim names_the_winners(result, game)

  var digits = List<Digit>()
  for digit in 0..10 {
    invariant every card: Digit { digits.has(card) == (card < digit and wins(game, card)) }

    if game.choices().has(digit) and solver.winner(game.after(digit)) == game.mover() {
      digits.push(digit)
    }
  }

  digits
}

// A winning card wins against any defence: whatever the opponent brings down afterwards, its player
// takes the match unless they slip themselves.
pub proof fn a_winning_card_wins(played: Match, index: Int) {
  require played.winner is not none, 0 <= index < played.turns.size

  spec role = played.turns[index].before.mover()

  require wins(played.turns[index].before, played.turns[index].card)
  require never_slips_from(played, role, index + 1)

  claim played.winner == role

  only_a_slip_loses(played, role, index + 1)
}

// The inquest blames the right side: after any other card, the opponent takes the match unless they
// slip themselves. So the last slip is always the loser's.
pub proof fn any_other_card_loses(played: Match, index: Int, opponent: Role) {
  require played.winner is not none, 0 <= index < played.turns.size
  require opponent != played.turns[index].before.mover()
  require not wins(played.turns[index].before, played.turns[index].card)
  require never_slips_from(played, opponent, index + 1)
  claim played.winner == opponent

  only_a_slip_loses(played, opponent, index + 1)
}

spec fn never_slips_from(played: Match, role: Role, done: Int) -> Bool {
  every i, turn in played.turns { i < done or turn.before.mover() != role or not is_slip(turn) }
}

// Whoever can force a win once `done` turns have been played only loses it by a slip of their own.
pub proof fn only_a_slip_loses(played: Match, role: Role, done: Int) {
  require played.winner is not none, 0 <= done <= played.turns.size
  require best_play_winner(
    if done < played.turns.size { played.turns[done].before } else { played.end }
  ) == role
  require never_slips_from(played, role, done)
  claim played.winner == role
  decreases played.turns.size - done

  if done == played.turns.size {
    solver.best_play_follows_the_rules(played.end)
  } else {
    solver.best_play_follows_the_rules(played.turns[done].before)
    prove best_play_winner(played.turns[done].after()) == role
    only_a_slip_loses(played, role, done + 1)
  }
}
