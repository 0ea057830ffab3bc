// Long division, one digit at a time, with all of its working kept.

pub type Digit = Int where 0 <= it <= 9
pub type Divisor = Int where 11 <= it <= 99
pub type Remainder = Int where 0 <= it <= 98

// The two digits that a sum starts with.
pub type Opening = Int where 10 <= it <= 99

// One step of the working. `digit` is brought down to make `partial`. The divisor goes into that
// `times` times, which makes `product`, and taking that away leaves `remainder`.
pub data Step { digit: Digit, partial: Int, times: Digit, product: Int, remainder: Remainder }

// The first step divides the opening, and each later one brings down one more digit.
pub type Sum {
  pub readonly divisor: Divisor,
  pub readonly opening: Opening,
  pub readonly steps: List<Step>,
  pub readonly dividend: Int,
  pub readonly quotient: Int,
  pub readonly remainder: Remainder,
}
  // Each line of the working is right, and follows from the line above it.
  claim @steps.size >= 1 and @steps[0].partial == @opening and @steps[0].digit == @opening % 10
  claim every step in @steps { is_right(step, @divisor) }
  claim every i in 1..@steps.size {
    @steps[i].partial == 10 * @steps[i - 1].remainder + @steps[i].digit
  }

  // The answer is the one that the working spells out, and it multiplies back to the dividend.
  claim @dividend == spelled_dividend(@steps) and @quotient == spelled_quotient(@steps)
  claim @remainder == @steps[@steps.size - 1].remainder
  claim @dividend == @quotient * @divisor + @remainder and @remainder < @divisor

  // The dividend has one more digit than the sum has steps.
  claim 0 <= @quotient <= @dividend < 10.power(@steps.size + 1)

spec fn is_right(step: Step, divisor: Int) -> Bool {
  step.product == step.times * divisor
    and step.remainder == step.partial - step.product
    and step.remainder < divisor
}

spec fn spelled_dividend(steps: [Step]) -> Int {
  last = steps.last() else return 0
  if steps.size == 1 { return last.partial }
  10 * spelled_dividend(steps[..steps.size - 1]) + last.digit
}

spec fn spelled_quotient(steps: [Step]) -> Int {
  last = steps.last() else return 0
  10 * spelled_quotient(steps[..steps.size - 1]) + last.times
}

fn divide(divisor: Divisor, carried: Remainder, digit: Digit) -> Step {
  require carried < divisor

  partial = 10 * carried + digit
  times = partial / divisor
  Step { digit, partial, times, product: times * divisor, remainder: partial % divisor }
}

pub fn Sum.new(divisor: Divisor, opening: Opening) -> Sum {
  step = divide(divisor, opening / 10, opening % 10)
  Sum {
    divisor,
    opening,
    steps: [step],
    dividend: opening,
    quotient: step.times,
    remainder: step.remainder,
  }
}

pub fn Sum.bring_down(edit self, digit: Digit) {
  claim @dividend == 10 * old @dividend + digit

  step = divide(@divisor, @remainder, digit)
  @steps.push(step)
  @dividend = 10 * @dividend + digit
  @quotient = 10 * @quotient + step.times
  @remainder = step.remainder
}

// How much has to be added, once the remainder has moved up a place, for the sum to come out even.
pub fn Sum.shortfall(self) -> Remainder { (-10 * @remainder).floor_mod(@divisor) }

// The digit that would make the sum come out even if it were brought down next.
pub fn Sum.fatal_digit(self) -> Digit? {
  claim every digit: Digit {
    (result == digit) == ((10 * @remainder + digit) % @divisor == 0)
  }

  Digit.of(@shortfall())
}
