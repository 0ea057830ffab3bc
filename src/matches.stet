// One match between two acts, and how tight it was.
import ./acts { Act }
import ./chase { Chase, Role }
import ./danger { Turn }
import ./deals { Deal }

pub type Match {
  pub readonly escapist: Act,
  pub readonly monitor: Act,
  pub readonly turns: List<Turn>,
  pub readonly end: Chase,
  pub readonly winner: Role,
}
  claim @end.winner() == @winner

pub fn play(deal: Deal, escapist: Act, monitor: Act) -> Match {
  claim result.end.deal == deal and result.escapist == escapist and result.monitor == monitor

  var game = Chase(deal), turns = List<Turn>()
  loop {
    if game.winner() is some(winner) {
      return Match { escapist, monitor, turns, end: game, winner }
    }

    act = if game.mover() == :escapist { escapist } else { monitor }
    turn = Turn { before: game, card: act.choose(game) }
    game = turn.after()
    turns.push(turn)
  }
}

pub fn Match.act(self, role: Role) -> Act {
  match role {
    :escapist => @escapist
    :monitor => @monitor
  }
}

// Matches are compared by these fields, in this order.
pub data Tightness { near_misses: Int, cards_dodged: Int, turns: Int }

Tightness is Ordered

pub fn Match.tightness(self) -> Tightness {
  claim result.near_misses == @turns.count(turn => turn.is_near_miss())

  misses = @turns.filter(turn => turn.is_near_miss())
  Tightness {
    near_misses: misses.size,
    cards_dodged: misses.sum(turn => turn.deadly_cards().size),
    turns: @turns.size,
  }
}
