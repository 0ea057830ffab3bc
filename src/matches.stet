// One match between two acts, and how tight it was.
import ./acts { Act }
import ./chase { Chase, Role }
import ./danger { Turn }
import ./deals { Deal }

pub type Match {
  pub readonly escapist: Act,
  pub readonly monitor: Act,
  pub readonly turns: List<Turn>,
  pub readonly end: Chase,
  pub readonly winner: Role,
}
  claim @end.winner() == @winner

  // The turns lead from the deal to the end, and each starts where the one before it left off.
  claim @turns.size >= 1 and @turns[0].before == Chase(@end.deal)
  claim every i in 1..@turns.size { @turns[i].before == @turns[i - 1].after() }
  claim @end == @turns[@turns.size - 1].after()

  // The commentary comes from the turns and the working from the end, so they have to tell one
  // story: each turn sees the working so far, and its card is the next digit brought down.
  claim @end.sum.steps.size == @turns.size + 1
  claim every i, turn in @turns {
    turn.before.deal == @end.deal
      and turn.before.sum.steps == @end.sum.steps[..i + 1]
      and turn.card == @end.sum.steps[i + 1].digit
  }

  // The Escapist starts, and each card is the choice of the act that's billed on that side.
  claim every i, turn in @turns {
    turn.card == (if i % 2 == 0 { @escapist } else { @monitor }).choose(turn.before)
  }

pub fn play(deal: Deal, escapist: Act, monitor: Act) -> Match {
  claim result.end.deal == deal and result.escapist == escapist and result.monitor == monitor

  var game = Chase(deal), turns = List<Turn>()
  loop {
    invariant game.deal == deal and game.sum.steps.size == turns.size + 1
    invariant game == if turns.is_empty() { Chase(deal) } else { turns[turns.size - 1].after() }
    invariant turns.is_empty() or turns[0].before == Chase(deal)
    invariant every i in 1..turns.size { turns[i].before == turns[i - 1].after() }
    invariant every i, turn in turns {
      turn.before.deal == deal
        and turn.before.sum.steps == game.sum.steps[..i + 1]
        and turn.card == game.sum.steps[i + 1].digit
    }

    invariant every i, turn in turns {
      turn.card == (if i % 2 == 0 { escapist } else { monitor }).choose(turn.before)
    }

    if game.winner() is some(winner) {
      return Match { escapist, monitor, turns, end: game, winner }
    }

    act = if game.mover() == :escapist { escapist } else { monitor }
    turn = Turn { before: game, card: act.choose(game) }
    game = turn.after()
    turns.push(turn)
  }
}

pub fn Match.act(self, role: Role) -> Act {
  match role {
    :escapist => @escapist
    :monitor => @monitor
  }
}

// Matches are compared by these fields, in this order.
pub data Tightness { near_misses: Int, cards_dodged: Int, turns: Int }

Tightness is Ordered

pub fn Match.tightness(self) -> Tightness {
  claim result.near_misses == @turns.count(turn => turn.is_near_miss())

  misses = @turns.filter(turn => turn.is_near_miss())
  Tightness {
    near_misses: misses.size,
    cards_dodged: misses.sum(turn => turn.deadly_cards().size),
    turns: @turns.size,
  }
}
