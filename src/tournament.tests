type FewDeals = Int where 1 <= it <= 3

// Every match of a tournament, in the order of play.
fn all_matches(program: Program) -> List<Match> {
  var all = List<Match>()
  for number in 0..program.deal_count {
    var deal = deals.deal(program.seed, number, program.hand_size)
    if program.divisor is some(divisor) {
      nearest_first =
        List.filled_by(90, index => 99 - index).sorted_by(opening => (opening - deal.opening).abs())
      opening = nearest_first.first_where(opening => opening > divisor and opening % divisor != 0)
        else panic("some opening suits")
      deal = Deal { ..deal, divisor, opening }
    }

    for escapist in Act.all {
      for monitor in Act.all {
        if escapist != monitor { all.push(matches.play(deal, escapist, monitor)) }
      }
    }
  }

  all
}

fn compare_with_plain_list(program: Program) {
  results = run(program)
  all = all_matches(program)
  expect results.match_count == 30 * program.deal_count
  expect results.scores == Act.all.map(act => Score {
    act,
    escapes: all.count(played => played.escapist == :act(act) and played.end.sum.remainder != 0),
    catches: all.count(played => played.monitor == :act(act) and played.end.sum.remainder == 0),
  })

  best = results.featured.tightness()
  expect all.all(played => played.tightness() <= best)
  expect all.first_where(played => played.tightness() == best) == results.featured
}

test "the results agree with a plain list of every match" (
  seed: Int,
  deal_count: FewDeals,
  hand_size: HandSize,
) {
  compare_with_plain_list(Program { seed, deal_count, hand_size })
}

test "so do the results with a chosen divisor" (
  seed: Int,
  deal_count: FewDeals,
  hand_size: HandSize,
  divisor: TournamentDivisor,
) {
  compare_with_plain_list(Program { seed, deal_count, hand_size, divisor })
}

// With small hands, many matches tie for the tightest.
test "so do the results of a long tournament" {
  compare_with_plain_list(Program { seed: 1, deal_count: 40, hand_size: 6 })
  compare_with_plain_list(Program { seed: 2, deal_count: 300, hand_size: 3 })
  compare_with_plain_list(Program { seed: 2, deal_count: 100, hand_size: 3, divisor: 19 })
}

test "acts that are level share a place" {
  wins = [(2, 3), (9, 0), (4, 5), (0, 0), (5, 0), (6, 0)]
  results = Results {
    ..run(Program { seed: 1, deal_count: 1, hand_size: 3 }),
    scores: Act.all.map(act => Score { act, escapes: wins[Int(act)].0, catches: wins[Int(act)].1 }),
  }

  expect results.standings().map(row => "{row.place} {row.score.act.name}").join(", ")
    == "1 coward, 1 madame, 3 parrot, 4 hoarder, 4 strongman, 6 daredevil"
}

test "the game is a fair fight, and looking ahead pays" {
  results = run(Program { seed: 1, deal_count: 40, hand_size: 6 })
  expect 400 <= results.scores.sum(score => score.escapes) <= 800  // of 1,200 matches
  expect results.standings()[0].score.act == :madame
}
