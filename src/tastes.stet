// Each act's taste as README.md gives it, in plain arithmetic on the remainder and the two hands.
// acts.stet is proved to follow this, so it mustn't call the code that the acts use to look ahead.
import ./acts { Act }
import ./chase { Chase, Role }
import ./division { Digit, Divisor }

// Whether an act would rather play any safe card than this one, however much it likes it.
pub spec fn shuns(act: Act, game: Chase, card: Digit) -> Bool {
  divisor = game.sum.divisor
  act == :madame
    and game.mover() == :escapist
    and holds_fatal(divisor, leaves(divisor, game.sum.remainder, card), game.monitor)
}

// How much an act likes a card of its own that isn't the fatal digit.
pub spec fn liking(act: Act, game: Chase, card: Digit) -> Int {
  divisor = game.sum.divisor
  left = leaves(divisor, game.sum.remainder, card)
  kept = if game.choices().find(card) is some(at) { game.choices().without(at) } else { [] }
  match (act, game.mover()) {
    (:hoarder, _) => game.choices().count(other => other == card)
    (:coward, _) => (divisor - leaves(divisor, left, 0)) % divisor
    (:madame, :escapist) => -catching_replies(divisor, left, :monitor, game.monitor, kept)
    (:madame, :monitor) => catching_replies(divisor, left, :escapist, game.escapist, kept)
    (:daredevil, :escapist) if holds_fatal(divisor, left, game.monitor) => -1
    (:daredevil, :escapist) => Int(holds_fatal(divisor, left, kept))
    (:daredevil, :monitor) => Int(holds_fatal(divisor, left, game.escapist))
    (:strongman, _) => card
    (:parrot, _) => -(card - game.sum.steps[game.sum.steps.size - 1].digit).abs()
  }
}

// The remainder once a digit has been brought down beside this one.
pub spec fn leaves(divisor: Divisor, remainder: Int, digit: Int) -> Int {
  (10 * remainder + digit) % divisor
}

spec fn holds_fatal(divisor: Divisor, remainder: Int, hand: [Digit]) -> Bool {
  any card in hand { leaves(divisor, remainder, card) == 0 }
}

// How many cards in the replier's hand end in a catch, at once or by the other player's next card.
pub spec fn catching_replies(
  divisor: Divisor,
  remainder: Int,
  replier: Role,
  hand: [Digit],
  other_hand: [Digit],
) -> Int {
  hand.count(
    reply => ends_in_catch(divisor, leaves(divisor, remainder, reply), replier, other_hand)
  )
}

// A Monitor needs just one fatal card, but an Escapist only plays one if he has nothing else.
pub spec fn ends_in_catch(divisor: Divisor, left: Int, replier: Role, other_hand: [Digit]) -> Bool {
  left == 0 or match replier {
    :escapist => holds_fatal(divisor, left, other_hand)
    :monitor => other_hand.size > 0
      and every card in other_hand { leaves(divisor, left, card) == 0 }
  }
}
