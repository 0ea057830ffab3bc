// Who wins a game from here if both sides play their best.
import ./chase { Chase, Role }
import ./division { Digit, Divisor, Remainder }
import ./tastes { leaves }

// Whether he can get away, whatever the Monitor does. It's his turn when the hands are the same
// size.
spec fn can_escape(divisor: Divisor, remainder: Int, escapist: [Digit], monitor: [Digit]) -> Bool {
  decreases escapist.size + monitor.size

  if remainder == 0 { return false }
  if monitor.is_empty() { return true }
  if escapist.size == monitor.size {
    any at in 0..escapist.size {
      can_escape(divisor, leaves(divisor, remainder, escapist[at]), escapist.without(at), monitor)
    }
  } else {
    every at in 0..monitor.size {
      can_escape(divisor, leaves(divisor, remainder, monitor[at]), escapist, monitor.without(at))
    }
  }
}

// The side that can force a win.
pub spec fn best_play_winner(game: Chase) -> Role {
  if can_escape(game.sum.divisor, game.sum.remainder, game.escapist, game.monitor) {
    :escapist
  } else {
    :monitor
  }
}

// All that the rest of a game depends on.
data Position {
  divisor: Divisor,
  remainder: Remainder,
  escapist: List<Digit>,
  monitor: List<Digit>,
}

// Eight cards each can be played in over a billion orders, but those lead to far fewer positions.
pub type Solver { winners: Map<Position, Role> }
  claim every at, winner in @winners {
    (winner == :escapist) == can_escape(at.divisor, at.remainder, at.escapist, at.monitor)
  }

pub fn Solver.new() -> Solver { Solver { winners: Map() } }

pub fn Solver.winner(edit self, game: Chase) -> Role {
  claim result == best_play_winner(game)

  if game.winner() is some(winner) { return winner }
  position = Position {
    divisor: game.sum.divisor,
    remainder: game.sum.remainder,
    escapist: game.escapist,
    monitor: game.monitor,
  }

  if @winners.get(position) is some(known) { return known }
  winner = @search(game)
  @winners[position] = winner
  winner
}

fn Solver.search(edit self, game: Chase) -> Role {
  require game.winner() is none
  claim result == best_play_winner(game)

  for card in game.choices() {
    if @winner(game.after(card)) == game.mover() { return game.mover() }
  }

  if game.mover() == :escapist { :monitor } else { :escapist }
}
