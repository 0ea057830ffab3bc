import ./acts { Act }
import ./deals { Deal, HandSize, TournamentDivisor }
import ./division
import ./tournament { Program, Score }

test "the standings put each figure under its heading" {
  results = Results {
    ..tournament.run(Program { seed: 1, deal_count: 1, hand_size: 3 }),
    scores: [
      Score { act: :parrot, escapes: 1, catches: 2 },
      Score { act: :hoarder, escapes: 7, catches: 5 },
    ],
  }

  expect standings(results) == """
       Act          Wins  Escapes  Catches
    1  The Hoarder    12        7        5  Will only part with a spare
    2  The Parrot      3        1        2  Echoes the last digit, roughly

    """
}

type SomeDeals = Int where 1 <= it <= 12

// The deals whose own opening is a multiple of the divisor, or is smaller.
fn unsuitable_openings(program: Program, divisor: Int) -> Int {
  List
    .filled_by(program.deal_count, number => {
      deals.deal(program.seed, number, program.hand_size).opening
    })
    .count(opening => opening % divisor == 0 or opening < divisor)
}

test "a tournament says just how many of its openings moved, and nothing if none did" (
  seed: Int,
  deal_count: SomeDeals,
  hand_size: HandSize,
  divisor: TournamentDivisor,
) {
  program = Program { seed, deal_count, hand_size }
  plain = summary(tournament.run(program))
  expect plain.ends_with(", seed {seed}")
  moved: Text = match unsuitable_openings(program, divisor) {
    0 => ""
    1 => " (1 opening moved to suit it)"
    count => " ({count} openings moved to suit it)"
  }

  expect summary(tournament.run(Program { ..program, divisor }))
    == "{plain}, divisor {divisor}{moved}"
}

// test/run.sh plays these tournaments, and expects these counts.
test "long tournaments have many openings to move" {
  long = Program { seed: 1, deal_count: 2000, hand_size: 8 }
  expect List.filled_by(9, index => unsuitable_openings(long, 11 + index))
    == [201, 150, 141, 147, 138, 140, 144, 133, 170]
  expect unsuitable_openings(Program { seed: 1, deal_count: 12_000, hand_size: 3 }, 19) == 1086
}

test "a match's story, checked by hand" {
  deal = Deal { divisor: 13, opening: 98, escapist: [1, 7, 8], monitor: [2, 5, 5] }
  expect narrate("THE TIGHTEST MATCH", matches.play(deal, :strongman, :hoarder), []) == """
    THE TIGHTEST MATCH: 1 near miss, 2 deadly cards dodged
    Escapist      The Strongman  1 7 8
    Hall Monitor  The Hoarder    2 5 5

          7596785
       __________
    13 ) 98758215
        -91
         --
          77
         -65
          --
          125
         -117
          ---
            88
           -78
            --
            102
            -91
            ---
             111
            -104
             ---
               75
              -65
               --
               10

     1. The 8 is fatal. The Escapist holds it. The Escapist brings down the 7, and 77 = 5 × 13 + 12.
        Near miss! He'd have been caught by 1 then 5, or 8.
     2. No digit is fatal. The Hall Monitor brings down the 5, and 125 = 9 × 13 + 8.
     3. No digit is fatal. The Escapist brings down the 8, and 88 = 6 × 13 + 10.
     4. The 4 is fatal. Nobody holds it. The Hall Monitor brings down the 2, and 102 = 7 × 13 + 11.
     5. The 7 is fatal. Nobody holds it. The Escapist brings down the 1, and 111 = 8 × 13 + 7.
     6. The 8 is fatal. Nobody holds it. The Hall Monitor brings down the 5, and 75 = 5 × 13 + 10.

    Escaped! He's out of the fire door, and The Strongman wins.
    98758215 ÷ 13 = 7596785 remainder 10

    """
}

test "a match with a step that takes 0 away, and a catch" {
  deal = Deal { divisor: 17, opening: 18, escapist: [2, 2, 5], monitor: [3, 5, 6] }
  expect narrate("THE TIGHTEST MATCH", matches.play(deal, :hoarder, :parrot), []) == """
    THE TIGHTEST MATCH: 1 near miss, 1 deadly card dodged
    Escapist      The Hoarder  2 2 5
    Hall Monitor  The Parrot   3 5 6

          10725
       ________
    17 ) 182325
        -17
         --
          12
          -0
          --
          123
         -119
          ---
            42
           -34
            --
             85
            -85
             --
              0

     1. The 7 is fatal. Nobody holds it. The Escapist brings down the 2, and 12 = 0 × 17 + 12.
        Near miss! He'd have been caught by 5 then 3.
     2. No digit is fatal. The Hall Monitor brings down the 3, and 123 = 7 × 17 + 4.
     3. No digit is fatal. The Escapist brings down the 2, and 42 = 2 × 17 + 8.
     4. The 5 is fatal. They both hold it. The Hall Monitor brings down the 5, and 85 = 5 × 17 + 0.

    Caught! The sum comes out even, and The Parrot wins.
    182325 ÷ 17 = 10725 exactly

    """
}

fn lesson(moves: [division.Digit]) -> Text {
  deal = Deal { divisor: 19, opening: 58, escapist: [4, 7, 8, 8], monitor: [1, 2, 4, 9] }
  played = matches.play_moves(deal, :pupil("Ada"), :pupil("Ben"), moves)
  describe_single_match(played, Inquest(played))
}

test "an unfinished match shows its slips so far, and who is to play" {
  expect lesson([8]) == """
    THE GREAT REMAINDER ESCAPE

    THE MATCH: 1 near miss, 1 deadly card dodged
    Escapist      Ada  4 7 8 8
    Hall Monitor  Ben  1 2 4 9

          30
       _____
    19 ) 588
        -57
         --
          18
          -0
          --
          18

     1. The 9 is fatal. The Monitor holds it. The Escapist brings down the 8, and 18 = 0 × 19 + 18.
        Near miss! He'd have been caught by 7 then 1.
        Slip! 4 would have won.

    Ben to play, from 1 2 4 9. No digit is fatal.

    """
}

test "there's just one blank line before the very first move" {
  expect lesson([])
    .ends_with("  1\n\nAda to play, from 4 7 8 8. The 9 is fatal. The Monitor holds it.\n")
}

test "a finished match ends with the inquest" {
  expect lesson([7, 1]).ends_with("""
    Caught! The sum comes out even, and Ben wins.
    5871 ÷ 19 = 309 exactly

    With best play, the Escapist wins this deal.
    1 slip. The match was decided at turn 1.

    """)
}

// Checks each line, and the column that it ends in, against the divisor and the dividend alone.
fn mark_the_working(sum: Sum) {
  text = working(sum)
  lines = text.lines().map(line => ("{line.trim_start()}", line.size))
  (divisor, digits) = (sum.divisor, "{sum.dividend}")
  margin = "{divisor} ) ".size
  edge = margin + digits.size
  var expected: List<(Text, Int)> = [
    ("{sum.dividend / divisor}", edge),
    ("_".repeat(digits.size + 2), edge),
    ("{divisor} ) {digits}", edge),
  ]
  for used in 2..=digits.size {
    so_far = sum.dividend / 10.pow(digits.size - used)
    product = so_far / divisor % 10 * divisor
    partial = "{product + so_far % divisor}"
    if used > 2 { expected.push((partial, margin + used)) }
    expected.push(("-{product}", margin + used))
    expected.push(("-".repeat(partial.size), margin + used))
  }

  expected.push(("{sum.dividend % divisor}", edge))
  expect lines == expected
}

test "the working of any match is set out in its columns" (
  seed: Int,
  hand_size: HandSize,
  escapist: Act,
  monitor: Act,
) {
  mark_the_working(matches.play(deals.deal(seed, 0, hand_size), escapist, monitor).end.sum)
}

test "so is each step that a deal's divisor allows, both last and with another below it" {
  for divisor in 11..=98 {
    // An opening below the divisor stands in for a large remainder, which only a later step leaves.
    for opening in 10..min(2 * divisor, 100) {
      if opening == divisor { continue }
      for digit in 0..=9 {
        var sum = Sum(divisor, opening)
        sum.bring_down(digit)
        mark_the_working(sum)
        if sum.remainder == 0 { continue }
        sum.bring_down(digit)
        mark_the_working(sum)
      }
    }
  }
}
