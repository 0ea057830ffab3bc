// One match between two acts, and how tight it was.
import ./acts { Act }
import ./chase { Chase, Role }
import ./danger { Turn, would_finish_him }
import ./deals { Deal }

pub type Match {
  pub readonly escapist: Act,
  pub readonly monitor: Act,
  pub readonly turns: List<Turn>,
  pub readonly end: Chase,
  pub readonly winner: Role,
}
  claim @end.winner() == @winner

  // The turns lead from the deal to the end, and each starts where the one before it left off.
  claim @turns.size >= 1 and @turns[0].before == Chase(@end.deal)
  claim every i in 1..@turns.size { @turns[i].before == @turns[i - 1].after() }
  claim @end == @turns[@turns.size - 1].after()

  // The commentary comes from the turns and the working from the end, so they have to tell one
  // story: each turn sees the working so far, and its card is the next digit brought down.
  claim @end.sum.steps.size == @turns.size + 1
  claim every i, turn in @turns {
    turn.before.deal == @end.deal
      and turn.before.sum.steps == @end.sum.steps[..i + 1]
      and turn.card == @end.sum.steps[i + 1].digit
  }

  // The Escapist starts, and each card is the choice of the act that's billed on that side.
  claim every i, turn in @turns {
    turn.card == (if i % 2 == 0 { @escapist } else { @monitor }).choose(turn.before)
  }

pub fn play(deal: Deal, escapist: Act, monitor: Act) -> Match {
  claim result.end.deal == deal and result.escapist == escapist and result.monitor == monitor

  var game = Chase(deal), turns = List<Turn>()
  loop {
    invariant game.deal == deal and game.sum.steps.size == turns.size + 1
    invariant game == if turns.is_empty() { Chase(deal) } else { turns[turns.size - 1].after() }
    invariant turns.is_empty() or turns[0].before == Chase(deal)
    invariant every i in 1..turns.size { turns[i].before == turns[i - 1].after() }
    invariant every i, turn in turns {
      turn.before.deal == deal
        and turn.before.sum.steps == game.sum.steps[..i + 1]
        and turn.card == game.sum.steps[i + 1].digit
    }

    invariant every i, turn in turns {
      turn.card == (if i % 2 == 0 { escapist } else { monitor }).choose(turn.before)
    }

    if game.winner() is some(winner) {
      return Match { escapist, monitor, turns, end: game, winner }
    }

    act = if game.mover() == :escapist { escapist } else { monitor }
    turn = Turn { before: game, card: act.choose(game) }
    game = turn.after()
    turns.push(turn)
  }
}

pub fn Match.act(self, role: Role) -> Act {
  match role {
    :escapist => @escapist
    :monitor => @monitor
  }
}

// He isn't caught on this turn, or by the reply to it.
spec fn Match.survives(self, index: Int) -> Bool { @winner == :escapist or @turns.size > index + 2 }

// What happened next bears out the billing: he lives through every near miss.
pub proof fn near_misses_are_survived(played: Match, index: Int) {
  require 0 <= index < played.turns.size, played.turns[index].is_near_miss()
  claim played.survives(index)

  only_deadly_cards_finish_him(played, index)
}

// The danger is real too, since a deadly card does finish him whenever he plays one.
pub proof fn only_deadly_cards_finish_him(played: Match, index: Int) {
  require 0 <= index < played.turns.size, played.turns[index].before.mover() == :escapist

  spec turn = played.turns[index]
  claim played.survives(index) == not would_finish_him(turn.before, turn.card)

  if played.turns.get(index + 1) is some(reply) {
    prove reply.before == turn.after()
    prove index % 2 == 0
    prove reply.card == played.monitor.choose(reply.before)
    prove reply.before.mover() == :monitor and reply.before.monitor == turn.before.monitor
    prove reply.before.sum.divisor == turn.before.sum.divisor
    prove reply.before.sum.remainder
      == (10 * turn.before.sum.remainder + turn.card) % turn.before.sum.divisor
    prove reply.after().sum.remainder
      == (10 * reply.before.sum.remainder + reply.card) % reply.before.sum.divisor
    prove (reply.after().winner() == :monitor) == would_finish_him(turn.before, turn.card)
    if index + 2 < played.turns.size {
      prove played.turns[index + 2].before == reply.after()
    } else {
      prove played.end == reply.after()
    }
  } else {
    prove played.end == turn.after()
    prove played.winner == :monitor
  }
}

// Madame is never caught on a turn when she held a safe card, or by the reply to it.
pub proof fn madame_is_only_caught_when_cornered(played: Match, index: Int) {
  require 0 <= index < played.turns.size, played.turns[index].before.mover() == :escapist
  require played.escapist == :madame

  spec game = played.turns[index].before
  claim played.survives(index) or game.escapist.all(card => would_finish_him(game, card))

  only_deadly_cards_finish_him(played, index)
}

// Matches are compared by these fields, in this order.
pub data Tightness { near_misses: Int, cards_dodged: Int, turns: Int }

Tightness is Ordered

pub fn Match.tightness(self) -> Tightness {
  claim result.near_misses == @turns.count(turn => turn.is_near_miss())
  claim result.cards_dodged
    == @turns.sum(turn => if turn.is_near_miss() { turn.deadly_cards().size } else { 0 })
  claim result.turns == @turns.size

  misses = @turns.filter(turn => turn.is_near_miss())
  Tightness {
    near_misses: misses.size,
    cards_dodged: misses.sum(turn => turn.deadly_cards().size),
    turns: @turns.size,
  }
}
