// Sets up games for the tests of other modules.
import ./chase { Chase }
import ./deals { Deal }
import ./division { Digit }

// The game after these cards have been brought down in turn.
pub fn staged(deal: Deal, cards: [Digit]) -> Chase {
  var game = Chase(deal)
  for card in cards { game = game.after(card) }
  game
}
