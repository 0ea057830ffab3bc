import ./deals { Deal }
import ./staging { staged }

// 98 leaves 7, and these are the Escapist's choices:
//   card        1  2  3  3  6  8
//   leaves      6  7  8  8 11  0
//   then fatal  5  8  -  -  7
//   shortfall   5  8 11 11  7
const sample = Deal {
  divisor: 13,
  opening: 98,
  escapist: [1, 2, 3, 3, 6, 8],
  monitor: [0, 4, 5, 5, 7, 9],
}

fn first_card(act: Act) -> Digit { act.choose(staged(sample, [])) }

test first_card {
  :hoarder   => 3
  :coward    => 3
  :daredevil => 2
  :strongman => 6
  :parrot    => 6
}

test "the Parrot echoes the last digit, and takes the lower of two that are as near" {
  expect Act.parrot.choose(staged(sample, [3])) == 4
  expect Act.parrot.choose(staged(Deal { ..sample, monitor: [0, 2, 4, 5, 7, 9] }, [3])) == 2
}

test "the Coward runs for the largest shortfall, even from a pair" {
  expect Act.coward.choose(staged(Deal { ..sample, escapist: [1, 1, 2, 6, 6, 8] }, [])) == 2
}

test "Madame sees that a safe card would leave her holding only the fatal digit" {
  // After a 2, the Monitor's 1 makes the 5 fatal. After a 5, neither reply makes the 2 fatal.
  deal = Deal { divisor: 13, opening: 98, escapist: [2, 5], monitor: [1, 3] }
  expect Act.madame.choose(staged(deal, [])) == 5
  expect Act.hoarder.choose(staged(deal, [])) == 2
}

test "as the Monitor, Madame leaves him no safe card" {
  // 72 leaves 7. Her 6 leaves 11, which makes his last card fatal.
  deal = Deal { divisor: 13, opening: 98, escapist: [2, 7], monitor: [3, 6] }
  expect Act.madame.choose(staged(deal, [2])) == 6
}

test "every act pounces" { expect each(Act.all).choose(staged(sample, [1])) == 5 }

test "an Escapist with nothing else has to play the fatal digit" {
  deal = Deal { ..sample, escapist: [8, 8], monitor: [0, 1] }
  expect each(Act.all).choose(staged(deal, [])) == 8
}
