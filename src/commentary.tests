import ./deals { Deal }
import ./staging { staged }

// 98 leaves 7, so the 8 is fatal at first.
const sample = Deal { divisor: 13, opening: 98, escapist: [1, 1, 7, 8], monitor: [2, 5, 5, 6] }

test "the threat says who holds the fatal digit" {
  expect threat(staged(sample, [])) == "The 8 is fatal. The Escapist holds it."
  expect threat(staged(sample, [1])) == "The 5 is fatal. The Monitor holds it."
  expect threat(staged(sample, [7])) == "No digit is fatal."
  expect threat(staged(sample, [7, 2])) == "The 2 is fatal. Nobody holds it."
  expect threat(staged(Deal { ..sample, monitor: [2, 5, 5, 8] }, []))
    == "The 8 is fatal. They both hold it."
}

test "a near miss names each deadly digit once" {
  before = staged(sample, [])
  expect near_miss(Turn { before, card: 7 })
    == "Near miss! He'd have been caught by 1 then 5, or 8."
  expect near_miss(Turn { before, card: 1 }) is none
}

test "a catch" {
  played = matches.play(sample, :hoarder, :coward)
  expect verdict(played).text() == "Caught! The sum comes out even, and The Coward wins."
  expect answer(played) == "9815 ÷ 13 = 755 exactly"
}
