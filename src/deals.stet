// What a match starts from: the sum's divisor and opening, and the two hands.
import random
import ./division { Digit, Divisor, Opening }

// Eight cards each make a dividend of 18 digits, which is as much as a poster has room for.
pub type HandSize = Int where 3 <= it <= 8

pub data Deal { divisor: Divisor, opening: Opening, escapist: List<Digit>, monitor: List<Digit> }
  where opening % divisor != 0 and escapist.size == monitor.size and 1 <= escapist.size <= 8

// With this deck and these divisors, the Escapist gets away about half of the time. Larger divisors
// leave too many steps with no fatal digit.
const copies_of_each_digit = 3
const lowest_divisor = 11
const highest_divisor = 19

pub type TournamentDivisor = Int where lowest_divisor <= it <= highest_divisor

// A deal depends on its number and not on the deals before it, so a longer tournament with the same
// seed begins with the same deals.
pub fn deal(seed: Int, number: Int, hand_size: HandSize) -> Deal {
  claim 11 <= result.divisor <= 19 and result.opening > result.divisor
  claim result.escapist.size == hand_size and result.monitor.size == hand_size

  var rng = random.stream(seed, number)
  divisor = rng.between(lowest_divisor, highest_divisor)
  var opening = divisor
  while opening % divisor == 0 { opening = rng.between(divisor, 99) }

  var deck: List<Digit> = List.filled_by(10 * copies_of_each_digit, card => card % 10)
  rng.shuffle(edit deck)
  Deal {
    divisor,
    opening,
    escapist: deck[..hand_size].sorted(),
    monitor: deck[hand_size..2 * hand_size].sorted(),
  }
}

// The same cards with another divisor. The opening only moves if it has to.
pub fn Deal.with_divisor(self, divisor: TournamentDivisor) -> Deal {
  claim result.divisor == divisor and result.escapist == @escapist and result.monitor == @monitor

  // He's never caught before a card is played, and the divisor goes into the opening.
  claim suits(result.opening, divisor)

  // No opening that suits is nearer to the one that was dealt.
  claim if suits(@opening, divisor) { result.opening == @opening }
  claim every other: Opening {
    if suits(other, divisor) {
      (result.opening - @opening).abs() <= (other - @opening).abs()
    }
  }

  var opening: Int = max(@opening, divisor)
  if opening % divisor == 0 {
    opening += if opening == 99 { -1 } else { 1 }
  }

  Deal { ..self, divisor, opening }
}

spec fn suits(opening: Int, divisor: TournamentDivisor) -> Bool {
  opening > divisor and opening % divisor != 0
}

test "a deal is two sorted hands from one deck" (seed: Int, number: Int, hand_size: HandSize) {
  dealt = deal(seed, number, hand_size)
  expect dealt == deal(seed, number, hand_size)
  expect 11 <= dealt.divisor <= 19 and dealt.divisor < dealt.opening
  expect dealt.escapist.size == hand_size and dealt.escapist.is_sorted()
  expect dealt.monitor.size == hand_size and dealt.monitor.is_sorted()
  cards = dealt.escapist + dealt.monitor
  expect cards.all(card => cards.count(other => other == card) <= 3)
}

expect deal(1, 1, 6) != deal(1, 2, 6) and deal(1, 1, 6) != deal(2, 1, 6)

// Each bound is about five standard deviations from what a fair deal would give.
test "over many deals, no divisor or digit is favored, and hardly a deal comes twice" {
  all = List.filled_by(9000, index => deal(index % 3, index / 3, 5))
  expect Set.of(all.map(dealt => "{dealt}")).size >= 8995
  for divisor in 11..=19 {
    expect 850 <= all.count(dealt => dealt.divisor == divisor) <= 1150
  }

  for digit in 0..=9 {
    expect 4200 <= all.sum(dealt => dealt.escapist.count(card => card == digit)) <= 4800
    expect 4200 <= all.sum(dealt => dealt.monitor.count(card => card == digit)) <= 4800
  }
}

test "another divisor keeps the hands, and moves only an opening that doesn't suit it" {
  (dealt, divisor, opening) = each(
    (75, 12, 75),
    (20, 19, 20),
    (99, 12, 99),
    (84, 12, 85),  // 83 is as near.
    (12, 12, 13),
    (14, 19, 20),
    (99, 11, 98),  // 100 has three digits.
  )
  before = Deal { divisor: 17, opening: dealt, escapist: [0, 2, 6], monitor: [1, 3, 4] }
  expect before.with_divisor(divisor) == Deal { ..before, divisor, opening }
}

test "choosing the divisor that was drawn changes nothing" (seed: Int, hand_size: HandSize) {
  dealt = deal(seed, 0, hand_size)
  expect dealt.with_divisor(dealt.divisor) == dealt
}
