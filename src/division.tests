test "9876 divided by 13, as it's done by hand" {
  var sum = Sum(13, 98)
  sum.bring_down(7)
  sum.bring_down(6)
  expect sum.steps == [
    Step { digit: 8, partial: 98, times: 7, product: 91, remainder: 7 },
    Step { digit: 7, partial: 77, times: 5, product: 65, remainder: 12 },
    Step { digit: 6, partial: 126, times: 9, product: 117, remainder: 9 },
  ]
  expect (sum.dividend, sum.quotient, sum.remainder) == (9876, 759, 9)
}

test "a step that the divisor doesn't go into puts a 0 in the quotient" {
  var sum = Sum(17, 18)
  sum.bring_down(2)
  expect (sum.dividend, sum.quotient, sum.remainder) == (182, 10, 12)
}

test "the fatal digit is the only one that makes the whole dividend a multiple" {
  for divisor in 11..=99 {
    for opening in 10..=99 {
      var finishing = List<Int>()
      for digit in 0..=9 {
        if (10 * opening + digit) % divisor == 0 { finishing.push(digit) }
      }

      match Sum(divisor, opening).fatal_digit() {
        some(digit) => expect finishing == [digit]
        none => expect finishing.is_empty()
      }
    }
  }
}
