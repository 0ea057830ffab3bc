// One match between two players, and how tight it was.
import ./acts { Act }
import ./chase { Chase, Role }
import ./danger { Turn, would_finish_him }
import ./deals { Deal }
import ./division { Digit }
import ./players { Player }

// A match as far as it has gone.
pub type Match {
  pub readonly escapist: Player,
  pub readonly monitor: Player,
  pub readonly turns: List<Turn>,
  pub readonly end: Chase,
  pub readonly winner: Role?,
}
  claim @end.winner() == @winner

  // It's only unfinished if a pupil is to play.
  claim @winner is not none
    or (if @end.mover() == :escapist { @escapist } else { @monitor }) is :pupil(_)

  // The turns lead from the deal to the end, and each starts where the one before it left off.
  claim @turns.is_empty() or @turns[0].before == Chase(@end.deal)
  claim every i in 1..@turns.size { @turns[i].before == @turns[i - 1].after() }
  claim @end == if @turns.is_empty() { Chase(@end.deal) } else { @turns[@turns.size - 1].after() }

  // The commentary comes from the turns and the working from the end, so they have to tell one
  // story: each turn sees the working so far, and its card is the next digit brought down.
  claim @end.sum.steps.size == @turns.size + 1
  claim every i, turn in @turns {
    turn.before.deal == @end.deal
      and turn.before.sum.steps == @end.sum.steps[..i + 1]
      and turn.card == @end.sum.steps[i + 1].digit
  }

  // The Escapist starts, and on an act's side each card is that act's choice.
  claim every i, turn in @turns {
    is_in_character(if i % 2 == 0 { @escapist } else { @monitor }, turn)
  }

spec fn is_in_character(player: Player, turn: Turn) -> Bool {
  if player is :act(act) { turn.card == act.choose(turn.before) } else { true }
}

// The cards that pupils brought down, in the order of play.
pub spec fn pupils_cards(escapist: Player, monitor: Player, turns: [Turn]) -> [Digit] {
  last = turns.last() else return []
  earlier = pupils_cards(escapist, monitor, turns[..turns.size - 1])
  player = if turns.size % 2 == 1 { escapist } else { monitor }
  if player is :pupil(_) { earlier + [last.card] } else { earlier }
}

// A match between two acts, which is always played to the end.
pub fn play(deal: Deal, escapist: Act, monitor: Act) -> Match {
  claim result.end.deal == deal and result.winner is not none
  claim result.escapist == :act(escapist) and result.monitor == :act(monitor)

  follow(deal, :act(escapist), :act(monitor), []).0
}

// Why the pupils' moves can't all be played. Turns are counted from 1.
pub type BadMove =
  | not_held(turn: Int, pupil: Text, card: Digit, hand: List<Digit>)
  | left_over(last_turn: Int, moves: List<Digit>)

// A match in which the pupils bring down just these cards. It's unfinished if they run out first.
pub fn play_moves(deal: Deal, escapist: Player, monitor: Player, moves: [Digit]) -> Match {
  claim if succeeds {
    result.end.deal == deal
      and result.escapist == escapist
      and result.monitor == monitor
      and pupils_cards(escapist, monitor, result.turns) == moves
  }

  // `follow` stops short only at the end, or at a card that isn't held, and nothing else is
  // refused.
  claim fails == (follow(deal, escapist, monitor, moves).1 < moves.size)

  (played, used) = follow(deal, escapist, monitor, moves)
  if used == moves.size { return played }
  if played.winner is not none { fail BadMove.left_over(played.turns.size, moves[used..]) }
  pupil = played.player(played.end.mover()).title()
  fail BadMove.not_held(played.turns.size + 1, pupil, moves[used], played.end.choices())
}

// Plays for as long as it can. Also returns how many of the moves that took.
fn follow(deal: Deal, escapist: Player, monitor: Player, moves: [Digit]) -> (Match, Int) {
  claim result.0.end.deal == deal and result.0.escapist == escapist and result.0.monitor == monitor
  claim 0 <= result.1 <= moves.size
    and pupils_cards(escapist, monitor, result.0.turns) == moves[..result.1]
  claim result.0.winner is not none
    or result.1 == moves.size
    or not result.0.end.choices().has(moves[result.1])

  var game = Chase(deal), turns = List<Turn>(), used = 0
  while game.winner() is none {
    invariant game.deal == deal and game.sum.steps.size == turns.size + 1
    invariant game == if turns.is_empty() { Chase(deal) } else { turns[turns.size - 1].after() }
    invariant turns.is_empty() or turns[0].before == Chase(deal)
    invariant every i in 1..turns.size { turns[i].before == turns[i - 1].after() }
    invariant every i, turn in turns {
      turn.before.deal == deal
        and turn.before.sum.steps == game.sum.steps[..i + 1]
        and turn.card == game.sum.steps[i + 1].digit
    }

    invariant every i, turn in turns {
      is_in_character(if i % 2 == 0 { escapist } else { monitor }, turn)
    }

    invariant 0 <= used <= moves.size and pupils_cards(escapist, monitor, turns) == moves[..used]

    player = if game.mover() == :escapist { escapist } else { monitor }
    card = match player {
      :act(act) => act.choose(game)
      :pupil(_) => {
        if used == moves.size or not game.choices().has(moves[used]) { break }
        used += 1
        moves[used - 1]
      }
    }

    turn = Turn { before: game, card }
    game = turn.after()
    turns.push(turn)
  }

  winner = game.winner()
  (Match { escapist, monitor, turns, end: game, winner }, used)
}

pub fn Match.player(self, role: Role) -> Player {
  match role {
    :escapist => @escapist
    :monitor => @monitor
  }
}

// He isn't caught on this turn, or by the reply to it.
spec fn Match.survives(self, index: Int) -> Bool { @winner != :monitor or @turns.size > index + 2 }

// What happened next bears out the billing: he lives through every near miss.
pub proof fn near_misses_are_survived(played: Match, index: Int) {
  require 0 <= index < played.turns.size, played.turns[index].is_near_miss()
  claim played.survives(index)

  only_deadly_cards_finish_him(played, index)
}

// The danger is real too, since a deadly card does finish him whenever he plays one, unless
// the Monitor is a pupil, who may pass up the catch.
pub proof fn only_deadly_cards_finish_him(played: Match, index: Int) {
  require 0 <= index < played.turns.size, played.turns[index].before.mover() == :escapist

  spec turn = played.turns[index]
  claim played.survives(index) or would_finish_him(turn.before, turn.card)
  claim if played.monitor is :act(_) {
    played.survives(index) == not would_finish_him(turn.before, turn.card)
  }

  if played.turns.get(index + 1) is some(reply) {
    prove reply.before == turn.after()
    prove index % 2 == 0
    prove is_in_character(played.monitor, reply)
    prove reply.before.mover() == :monitor and reply.before.monitor == turn.before.monitor
    prove reply.before.sum.divisor == turn.before.sum.divisor
    prove reply.before.sum.remainder
      == (10 * turn.before.sum.remainder + turn.card) % turn.before.sum.divisor
    prove reply.after().sum.remainder
      == (10 * reply.before.sum.remainder + reply.card) % reply.before.sum.divisor
    prove if reply.after().winner() == :monitor { would_finish_him(turn.before, turn.card) }
    prove if played.monitor is :act(_) and would_finish_him(turn.before, turn.card) {
      reply.after().winner() == :monitor
    }

    if index + 2 < played.turns.size {
      prove played.turns[index + 2].before == reply.after()
    } else {
      prove played.end == reply.after()
    }
  } else {
    prove played.end == turn.after()
    prove played.winner == :monitor or played.monitor is :pupil(_)
  }
}

// Madame is never caught on a turn when she held a safe card, or by the reply to it.
pub proof fn madame_is_only_caught_when_cornered(played: Match, index: Int) {
  require 0 <= index < played.turns.size, played.turns[index].before.mover() == :escapist
  require played.escapist == :act(:madame)

  spec game = played.turns[index].before
  claim played.survives(index) or game.escapist.all(card => would_finish_him(game, card))

  only_deadly_cards_finish_him(played, index)
}

// Matches are compared by these fields, in this order.
pub data Tightness { near_misses: Int, cards_dodged: Int, turns: Int }

Tightness is Ordered

pub fn Match.tightness(self) -> Tightness {
  claim result.near_misses == @turns.count(turn => turn.is_near_miss())
  claim result.cards_dodged
    == @turns.sum(turn => if turn.is_near_miss() { turn.deadly_cards().size } else { 0 })
  claim result.turns == @turns.size

  misses = @turns.filter(turn => turn.is_near_miss())
  Tightness {
    near_misses: misses.size,
    cards_dodged: misses.sum(turn => turn.deadly_cards().size),
    turns: @turns.size,
  }
}
