// Who wins a game from here if both sides play their best.
import ./chase { Chase, Role }
import ./division { Digit, Divisor, Remainder }
import ./tastes { leaves }

// Whether he can get away, whatever the Monitor does. It's his turn when the hands are the same
// size.
spec fn can_escape(divisor: Divisor, remainder: Int, escapist: [Digit], monitor: [Digit]) -> Bool {
  decreases escapist.size + monitor.size

  if remainder == 0 { return false }
  if monitor.is_empty() { return true }
  if escapist.size == monitor.size {
    any card in escapist {
      can_escape(divisor, leaves(divisor, remainder, card), less(escapist, card), monitor)
    }
  } else {
    every card in monitor {
      can_escape(divisor, leaves(divisor, remainder, card), escapist, less(monitor, card))
    }
  }
}

spec fn less(hand: [Digit], card: Digit) -> [Digit] {
  if hand.find(card) is some(at) { hand.without(at) } else { hand }
}

// The side that can force a win.
pub spec fn best_play_winner(game: Chase) -> Role {
  if can_escape(game.sum.divisor, game.sum.remainder, game.escapist, game.monitor) {
    :escapist
  } else {
    :monitor
  }
}

// The arithmetic above agrees with the rules of the game. A finished game goes to its winner, and
// any other goes to the player whose turn it is just if one of their cards keeps it that way.
pub proof fn best_play_follows_the_rules(game: Chase) {
  claim if game.winner() is some(winner) { best_play_winner(game) == winner }
  claim if game.winner() is none {
    (best_play_winner(game) == game.mover())
      == any card in game.choices() { best_play_winner(game.after(card)) == game.mover() }
  }

  // The rules tell whose turn it is by the steps so far, and `can_escape` by the hands.
  if game.winner() is none {
    prove (game.mover() == :escapist) == (game.escapist.size == game.monitor.size)
  }
}

// All that the rest of a game depends on.
data Position {
  divisor: Divisor,
  remainder: Remainder,
  escapist: List<Digit>,
  monitor: List<Digit>,
}

// Eight cards each can be played in over a billion orders, but those lead to far fewer positions.
pub type Solver { winners: Map<Position, Role> }
  claim every at, winner in @winners {
    (winner == :escapist) == can_escape(at.divisor, at.remainder, at.escapist, at.monitor)
  }

pub fn Solver.new() -> Solver { Solver { winners: Map() } }

pub fn Solver.winner(edit self, game: Chase) -> Role {
  claim result == best_play_winner(game)

  if game.winner() is some(winner) { return winner }
  position = Position {
    divisor: game.sum.divisor,
    remainder: game.sum.remainder,
    escapist: game.escapist,
    monitor: game.monitor,
  }

  if @winners.get(position) is some(known) { return known }
  winner = @search(game)
  @winners[position] = winner
  winner
}

fn Solver.search(edit self, game: Chase) -> Role {
  require game.winner() is none
  claim result == best_play_winner(game)

  proof best_play_follows_the_rules(game)
  for at, card in game.choices() {
    invariant every tried in game.choices()[..at] {
      best_play_winner(game.after(tried)) != game.mover()
    }

    if @winner(game.after(card)) == game.mover() { return game.mover() }
  }

  if game.mover() == :escapist { :monitor } else { :escapist }
}
