// The rules of the game: whose turn it is, what they may bring down, and who wins.
import ./deals { Deal }
import ./division { Digit, Step, Sum }

pub table Role | title: Str {
  escapist     | "Escapist"
  monitor      | "Hall Monitor"
}

// A game at one moment. `escapist` and `monitor` are the cards that are still in each hand.
pub type Chase {
  pub readonly deal: Deal,
  pub readonly sum: Sum,
  pub readonly escapist: List<Digit>,
  pub readonly monitor: List<Digit>,
}
  claim @sum.divisor == @deal.divisor and @sum.opening == @deal.opening

  // The players take turns, and what each has brought down is just what has left their hand.
  claim @escapist.size == @deal.escapist.size - @sum.steps.size / 2
  claim @monitor.size == @deal.monitor.size - (@sum.steps.size - 1) / 2
  claim is_permutation(@deal.escapist, brought_down(@sum.steps, :escapist) + @escapist)
  claim is_permutation(@deal.monitor, brought_down(@sum.steps, :monitor) + @monitor)

  // Play never goes on after the sum has come out even.
  claim every i in 0..@sum.steps.size - 1 { @sum.steps[i].remainder != 0 }

// Step 0 is the opening. The Escapist makes the odd steps, and the Monitor the even ones after it.
spec fn brought_down(steps: [Step], role: Role) -> [Digit] {
  if steps.size <= 1 { return [] }
  last = steps.size - 1
  earlier = brought_down(steps[..last], role)
  if (last % 2 == 1) == (role == :escapist) { earlier + [steps[last].digit] } else { earlier }
}

pub fn Chase.new(deal: Deal) -> Chase {
  Chase {
    deal,
    sum: Sum(deal.divisor, deal.opening),
    escapist: deal.escapist,
    monitor: deal.monitor,
  }
}

pub fn Chase.mover(self) -> Role {
  if @sum.steps.size % 2 == 1 { :escapist } else { :monitor }
}

pub fn Chase.hand(self, role: Role) -> [Digit] {
  match role {
    :escapist => @escapist
    :monitor => @monitor
  }
}

// The cards that the player whose turn it is can choose from.
pub fn Chase.choices(self) -> [Digit] { @hand(@mover()) }

pub fn Chase.winner(self) -> Role? {
  claim (result == :monitor) == (@sum.dividend % @sum.divisor == 0)
  claim (result == :escapist)
    == (@sum.dividend % @sum.divisor != 0 and @escapist.is_empty() and @monitor.is_empty())

  // Until somebody has won, there's a card to play.
  claim if result is none { not @choices().is_empty() }

  if @sum.remainder == 0 { :monitor } else if @monitor.is_empty() { :escapist } else { none }
}

// The game after the player whose turn it is has brought down this card.
pub fn Chase.after(self, card: Digit) -> Chase {
  require @winner() is none, @choices().has(card)
  claim result.sum.dividend == 10 * @sum.dividend + card and result.deal == @deal

  // The hands run out before the dividend can overflow.
  claim never panics

  prove @sum.steps.size <= 16
  prove 10.power(@sum.steps.size + 1) <= 10.power(17)
  var sum = @sum
  sum.bring_down(card)
  match @mover() {
    :escapist => Chase { ..self, sum, escapist: without(@escapist, card) }
    :monitor => Chase { ..self, sum, monitor: without(@monitor, card) }
  }
}

fn without(hand: [Digit], card: Digit) -> List<Digit> {
  require hand.has(card)

  var rest = copy hand
  rest.remove(hand.find(card) else panic("the hand has the card"))
  rest
}
