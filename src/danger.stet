// Which of the Escapist's cards would get him caught, and when avoiding them is a near miss.
import ./chase { Chase }
import ./division { Digit }

spec fn comes_out_even(game: Chase, number: Int) -> Bool { number % game.sum.divisor == 0 }

// The card finishes him itself, or it lets the Monitor do so with the next one.
pub spec fn would_finish_him(game: Chase, card: Digit) -> Bool {
  next = 10 * game.sum.remainder + card
  comes_out_even(game, next)
    or any reply in game.monitor { comes_out_even(game, 10 * (next % game.sum.divisor) + reply) }
}

// The fatal digit, if the Monitor holds it.
pub fn pounce(game: Chase) -> Digit? {
  fatal = try game.sum.fatal_digit()
  if game.monitor.has(fatal) { fatal } else { none }
}

// Whether the Escapist would be caught, at once or by the Monitor's reply, if he played this card.
pub fn is_deadly(game: Chase, card: Digit) -> Bool {
  require game.winner() is none, game.mover() == :escapist, game.escapist.has(card)
  claim result == would_finish_him(game, card)

  next = game.after(card)
  next.winner() == :monitor or pounce(next) is not none
}

// The game as a player found it, and the card that they chose.
pub data Turn { before: Chase, card: Digit }
  where before.winner() is none and before.choices().has(card)

pub fn Turn.after(self) -> Chase { @before.after(@card) }

// The deadly cards in the Escapist's hand. There are none when it isn't his turn.
pub fn Turn.deadly_cards(self) -> List<Digit> {
  claim result == @before.escapist.filter(
    card => @before.mover() == :escapist and would_finish_him(@before, card)
  )

  if @before.mover() == :monitor { return [] }
  @before.escapist.filter(card => is_deadly(@before, card))
}

pub fn Turn.is_near_miss(self) -> Bool {
  claim result
    == (@before.mover() == :escapist
      and not would_finish_him(@before, @card)
      and any other in @before.escapist { would_finish_him(@before, other) })

  // A turn that gets him caught is never billed as a miss.
  claim if result { @after().winner() != :monitor }

  deadly = @deadly_cards()
  not deadly.is_empty() and not deadly.has(@card)
}
