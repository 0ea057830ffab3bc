import ./deals { Deal }
import ./division
import ./staging { staged }

fn solve(game: Chase) -> Role {
  var solver = Solver()
  solver.winner(game)
}

test "the class can beat any Monitor, but only by starting with the 4" {
  deal = Deal { divisor: 13, opening: 50, escapist: [1, 4, 7, 9], monitor: [0, 3, 5, 8] }
  expect solve(staged(deal, [])) == :escapist and solve(staged(deal, [4])) == :escapist
  expect solve(staged(deal, [each(1, 7, 9)])) == :monitor
}

// Tries every order of play on the whole dividend, and remembers nothing.
fn gets_away(
  divisor: Int,
  dividend: Int,
  mover: [Digit],
  other: [Digit],
  is_his_turn: Bool,
) -> Bool {
  if dividend % divisor == 0 { return false }
  if mover.is_empty() { return true }
  endings = List.filled_by(mover.size, at => {
    gets_away(
      divisor,
      10 * dividend + mover[at],
      other,
      mover[..at] + mover[at + 1..],
      not is_his_turn,
    )
  })

  if is_his_turn { endings.has(true) } else { not endings.has(false) }
}

test "the solver agrees with trying every order of play" (
  divisor: Divisor,
  opening: division.Opening,
  escapist: [Digit; 4],
  monitor: [Digit; 4],
) {
  if opening % divisor == 0 { return }
  game = Chase(Deal { divisor, opening, escapist: escapist[..], monitor: monitor[..] })
  expect (solve(game) == :escapist) == gets_away(divisor, opening, escapist, monitor, true)
}

test "one solver can be asked about many deals" {
  var solver = Solver(), escapes = 0
  for number in 0..200 {
    deal = deals.deal(1, number, 4)
    is_escape = gets_away(deal.divisor, deal.opening, deal.escapist, deal.monitor, true)
    expect (solver.winner(Chase(deal)) == :escapist) == is_escape
    escapes += Int(is_escape)
  }

  expect 0 < escapes < 200
}
