import ./deals { Deal }
import ./staging { staged }

// 98 leaves 7, and these are the Escapist's choices:
//   card        1  2  3  3  6  8
//   leaves      6  7  8  8 11  0
//   then fatal  5  8  -  -  7
//   shortfall   5  8 11 11  7
const sample = Deal {
  divisor: 13,
  opening: 98,
  escapist: [1, 2, 3, 3, 6, 8],
  monitor: [0, 4, 5, 5, 7, 9],
}

fn first_card(act: Act) -> Digit { act.choose(staged(sample, [])) }

test first_card {
  :hoarder   => 3
  :coward    => 3
  :daredevil => 2
  :strongman => 6
  :parrot    => 6
}

test "the Parrot echoes the last digit, and takes the lower of two that are as near" {
  expect Act.parrot.choose(staged(sample, [3])) == 4
  expect Act.parrot.choose(staged(Deal { ..sample, monitor: [0, 2, 4, 5, 7, 9] }, [3])) == 2
}

test "the Coward runs for the largest shortfall, even from a pair" {
  expect Act.coward.choose(staged(Deal { ..sample, escapist: [1, 1, 2, 6, 6, 8] }, [])) == 2
}

test "Madame sees that a safe card would leave her holding only the fatal digit" {
  // After a 2, the Monitor's 1 makes the 5 fatal. After a 5, neither reply makes the 2 fatal.
  deal = Deal { divisor: 13, opening: 98, escapist: [2, 5], monitor: [1, 3] }
  expect Act.madame.choose(staged(deal, [])) == 5
  expect Act.hoarder.choose(staged(deal, [])) == 2
}

test "as the Monitor, Madame leaves him no safe card" {
  // 72 leaves 7. Her 6 leaves 11, which makes his last card fatal.
  deal = Deal { divisor: 13, opening: 98, escapist: [2, 7], monitor: [3, 6] }
  expect Act.madame.choose(staged(deal, [2])) == 6
}

// Dividing by 17, both 22 and 209 leave 5, and these are the choices:
//   card        2   3  4  6   8  9
//   leaves      1   2  3  5   7  8
//   then fatal  7   -  4  1   -  5
//   shortfall   7  14  4  1  15  5
fn flee(act: Act, escapist: [Digit], monitor: [Digit]) -> Digit {
  act.choose(staged(Deal { divisor: 17, opening: 22, escapist, monitor }, []))
}

fn hunt(act: Act, escapist: [Digit], monitor: [Digit]) -> Digit {
  act.choose(staged(Deal { divisor: 17, opening: 20, escapist: escapist + [9], monitor }, [9]))
}

test "as the Monitor, the Coward still runs for the largest shortfall" {
  expect hunt(:coward, [0, 4, 5, 7], [2, 3, 4, 8, 9]) == 8
  expect hunt(:coward, [0, 4, 5, 7], [2, 3, 4, 6, 9]) == 3
  expect hunt(:coward, [4, 4], [4, 6, 9]) == 9  // The 4 would have won.
}

test "as the Monitor, the Daredevil makes one of the Escapist's cards fatal" {
  expect hunt(:daredevil, [0, 3, 4], [2, 4, 8, 9]) == 4
  expect hunt(:daredevil, [0, 3, 5], [2, 4, 8, 9]) == 9
  expect hunt(:daredevil, [0, 3, 6], [2, 4, 8, 9]) == 2
}

test "as the Monitor, the Daredevil doesn't care whether he holds that digit too" {
  expect hunt(:daredevil, [0, 4], [2, 4, 4]) == 4
  expect hunt(:daredevil, [0, 3], [2, 4, 4]) == 2
}

test "as the Escapist, the Daredevil keeps a fatal digit, unless the Monitor has one too" {
  expect flee(:daredevil, [2, 4, 4], [0, 0, 3]) == 4
  expect flee(:daredevil, [2, 3, 4], [0, 0, 3]) == 2  // He can't both play his 4 and keep it.
  expect flee(:daredevil, [2, 4, 4], [0, 0, 4]) == 2
  expect flee(:daredevil, [2, 3, 4], [0, 0, 7]) == 3
}

test "Madame takes a safe card, even if a trap has fewer replies that end in a catch" {
  // Only his 7 springs the trap of her 2. After her 8, either of his 8s makes both her 2s fatal.
  expect flee(:madame, [2, 2, 8], [7, 8, 8]) == 8
}

test "another act may still walk into a trap" { expect flee(:hoarder, [2, 2, 8], [7, 8, 8]) == 2 }

test "with no safe card, Madame plays the trap with the fewest catches, and not the fatal digit" {
  expect flee(:madame, [1, 2, 4], [4, 7, 7]) == 4
  expect flee(:madame, [1, 2, 4], [0, 4, 7]) == 2
  expect flee(:madame, [1, 1, 9], [5, 5, 5]) == 9
}

test "as the Monitor, Madame counts each card that would get him caught" {
  expect hunt(:madame, [5, 5, 7], [2, 2, 9, 9]) == 9
  expect hunt(:madame, [5, 7, 7], [2, 2, 9, 9]) == 2
}

test "as the Monitor, the Hoarder and the Strongman go by their own hands" {
  expect hunt(:hoarder, [2, 2, 2], [2, 6, 6, 9]) == 6
  expect hunt(:strongman, [2, 2, 2], [2, 6, 6, 9]) == 9
}

test "every act pounces" { expect each(Act.all).choose(staged(sample, [1])) == 5 }

test "an Escapist with nothing else has to play the fatal digit" {
  deal = Deal { ..sample, escapist: [8, 8], monitor: [0, 1] }
  expect each(Act.all).choose(staged(deal, [])) == 8
}

// The claims speak of an act by its case, and a reader knows it only by its title.
test "each act is billed under its own name" {
  act = each(Act.all)
  expect act.title.lower_ascii().contains(act.name)
}
