// The billed acts, and how each one chooses a card. Every act plays both roles.
import ./chase { Chase }
import ./danger { is_deadly, pounce, would_finish_him }
import ./division { Digit }
import ./tastes { catching_replies, ends_in_catch, leaves, liking, shuns }

pub table Act | title: Str               | billing: Str {
  hoarder     | "The Hoarder"            | "Will only part with a spare"
  coward      | "The Coward"             | "Stays as far from even as he can"
  madame      | "Madame Two-Moves-Ahead" | "Sees your reply, and her own"
  daredevil   | "The Daredevil"          | "Likes the fatal digit close"
  strongman   | "The Strongman"          | "Heaves the heaviest digit"
  parrot      | "The Parrot"             | "Echoes the last digit, roughly"
}

// All acts share two instincts, so that no near miss is just a Monitor's blunder. Otherwise an act
// plays the card that appeals to it most, or the lowest of those, and one that it's wary of only as
// a last resort.
pub fn Act.choose(self, game: Chase) -> Digit {
  require game.winner() is none
  claim game.choices().has(result)

  // A Monitor who can catch him does, and an Escapist only catches himself if he has to.
  claim if game.mover() == :monitor and game.monitor.any(card => is_fatal(game, card)) {
    is_fatal(game, result)
  }

  claim if game.mover() == :escapist and is_fatal(game, result) {
    game.escapist.all(card => is_fatal(game, card))
  }

  // As the Escapist, Madame never brings down a deadly card while she holds a safe one.
  claim if self == :madame and game.mover() == :escapist and would_finish_him(game, result) {
    game.escapist.all(card => would_finish_him(game, card))
  }

  // Otherwise no harmless card is more to the act's taste, or as much so and lower, unless the act
  // shuns that card and has found one that it doesn't.
  claim if not is_fatal(game, result) {
    every card in game.choices() {
      is_fatal(game, card)
        or (shuns(self, game, card) and not shuns(self, game, result))
        or liking(self, game, card) < liking(self, game, result)
        or (liking(self, game, card) == liking(self, game, result) and card >= result)
    }
  }

  if game.mover() == :monitor and pounce(game) is some(fatal) { return fatal }
  harmless = game.choices().filter(card => game.sum.fatal_digit() != card)
  best = harmless.max_by(card => (not @is_wary_of(game, card), @appeal(game, card), -card))
  best else game.choices()[0]
}

spec fn is_fatal(game: Chase, card: Digit) -> Bool {
  (10 * game.sum.remainder + card) % game.sum.divisor == 0
}

// Madame sees that any Monitor would spring a trap. The other acts may walk into one.
fn Act.is_wary_of(self, game: Chase, card: Digit) -> Bool {
  proved require game.winner() is none and game.choices().has(card)
  claim if not is_fatal(game, card) { result == shuns(self, game, card) }

  self == :madame and game.mover() == :escapist and is_deadly(game, card)
}

fn Act.appeal(self, game: Chase, card: Digit) -> Int {
  proved require game.winner() is none and game.choices().has(card)
  claim if not is_fatal(game, card) { result == liking(self, game, card) }

  spec next = game.after(card)
  prove next.sum.divisor == game.sum.divisor and next.mover() != game.mover()
  prove next.sum.remainder == leaves(game.sum.divisor, game.sum.remainder, card)
  prove next.choices() == game.hand(next.mover())
  prove game.choices().find(card) is some(at)
    and next.hand(game.mover()) == game.choices().without(at)
  prove game.sum.dividend % 10 == game.sum.steps[game.sum.steps.size - 1].digit
  match self {
    :hoarder => game.choices().count(other => other == card)
    :coward => game.after(card).sum.shortfall()
    :madame => {
      bad_for_him = dooming_replies(game.after(card))
      if game.mover() == :monitor { bad_for_him } else { -bad_for_him }
    }
    :daredevil => thrill(game.after(card))
    :strongman => card
    :parrot => -(card - game.sum.dividend % 10).abs()
  }
}

// How many of the next player's cards lead to a catch, at once or on the move after.
fn dooming_replies(game: Chase) -> Int {
  spec other_hand = if game.mover() == :monitor { game.escapist } else { game.monitor }
  claim if game.sum.remainder != 0 {
    result == catching_replies(
      game.sum.divisor,
      game.sum.remainder,
      game.mover(),
      game.choices(),
      other_hand,
    )
  }

  if game.winner() is not none { return 0 }
  prove every reply in game.choices() {
    is_caught_by_next_move(game.after(reply)) == ends_in_catch(
      game.sum.divisor,
      leaves(game.sum.divisor, game.sum.remainder, reply),
      game.mover(),
      other_hand,
    )
  }

  game.choices().count(reply => is_caught_by_next_move(game.after(reply)))
}

fn is_caught_by_next_move(game: Chase) -> Bool {
  if game.winner() is some(winner) { return winner == :monitor }
  match game.mover() {
    :monitor => pounce(game) is not none
    :escapist => game.escapist.all(card => game.sum.fatal_digit() == card)
  }
}

// The Daredevil likes to leave the fatal digit in the Escapist's hand, whichever side he's on. But
// he isn't fool enough to make a digit fatal that's held by a Monitor who's about to move.
fn thrill(game: Chase) -> Int {
  fatal = game.sum.fatal_digit() else return 0
  if game.mover() == :monitor and game.monitor.has(fatal) { return -1 }
  if game.escapist.has(fatal) { 1 } else { 0 }
}
