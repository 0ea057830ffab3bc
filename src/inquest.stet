// Where a match was lost: the turns on which a player threw away a win.
import ./chase { Chase, Role }
import ./danger { Turn }
import ./division { Digit }
import ./matches { Match }
import ./solver { Solver, best_play_winner }

// The turn is counted from 1. The digits are those that would have won, lowest first.
pub data Slip { turn: Int, winning_digits: List<Digit> }

// The favorite is the side that wins the deal with best play.
pub data Inquest { favorite: Role, slips: List<Slip> }

// The player to move holds this card, and can force a win after it.
spec fn wins(game: Chase, card: Digit) -> Bool {
  game.winner() is none
    and game.choices().has(card)
    and best_play_winner(game.after(card)) == game.mover()
}

spec fn is_slip(turn: Turn) -> Bool {
  not wins(turn.before, turn.card) and any card: Digit { wins(turn.before, card) }
}

// Each winning digit is there once, lowest first, and no other is.
spec fn names_the_winners(digits: [Digit], game: Chase) -> Bool {
  (every digit: Digit { digits.has(digit) == wins(game, digit) })
    and every i in 1..digits.size { digits[i - 1] < digits[i] }
}

pub fn Inquest.new(played: Match) -> Inquest {
  claim result.favorite == best_play_winner(Chase(played.end.deal))

  // Every slip is real.
  claim every slip in result.slips {
    1 <= slip.turn <= played.turns.size
      and is_slip(played.turns[slip.turn - 1])
      and names_the_winners(slip.winning_digits, played.turns[slip.turn - 1].before)
  }

  // None is missed, and they're listed once each, in the order of play.
  claim every i, turn in played.turns {
    if is_slip(turn) {
      any slip in result.slips { slip.turn == i + 1 }
    }
  }

  claim every i in 1..result.slips.size { result.slips[i - 1].turn < result.slips[i].turn }

  var solver = Solver(), slips = List<Slip>()
  for index, turn in played.turns {
    winning_digits = find_winning_digits(edit solver, turn.before)
    if not winning_digits.is_empty() and not winning_digits.has(turn.card) {
      slips.push(Slip { turn: index + 1, winning_digits })
    }
  }

  Inquest { favorite: solver.winner(Chase(played.end.deal)), slips }
}

pub fn slip_at(slips: [Slip], turn: Int) -> Slip? { slips.first_where(slip => slip.turn == turn) }

fn find_winning_digits(edit solver: Solver, game: Chase) -> List<Digit> {
  require game.winner() is none
  claim names_the_winners(result, game)

  var digits = List<Digit>()
  for digit in 0..10 {
    if game.choices().has(digit) and solver.winner(game.after(digit)) == game.mover() {
      digits.push(digit)
    }
  }

  digits
}
