// Every act meets every other on every deal, from both sides.
import ./acts { Act }
import ./deals { Deal, HandSize, TournamentDivisor }
import ./matches { Match, Tightness }

pub type DealCount = Int where it >= 1, "must be at least 1"

pub data Program {
  seed: Int,
  deal_count: DealCount,
  hand_size: HandSize,
  divisor: TournamentDivisor? = none,  // With none, each deal draws its own.
}

// An act's wins on each side.
pub data Score { act: Act, escapes: Int, catches: Int }

pub fn Score.wins(self) -> Int { @escapes + @catches }

// Only the tightest match is kept, so a long tournament needs no more memory than a short one.
pub data Results {
  program: Program,
  match_count: Int,
  scores: List<Score>,
  featured: Match,
  history: ProofOnly<List<Match>> = proof_only([]),  // Every match, in the order of play.
}

// Each act has one score, which counts the matches that it won on each side.
spec fn Results.is_tallied(self) -> Bool {
  @match_count == @history.size and @scores.size == Act.all.size and every act: Act {
    score = @scores[Int(act)]
    score.act == act
      and score.escapes == @history.count(played => is_escape_by(played, act))
      and score.catches == @history.count(played => is_catch_by(played, act))
  }
}

spec fn is_escape_by(played: Match, act: Act) -> Bool {
  played.escapist == :act(act) and played.end.sum.remainder != 0
}

spec fn is_catch_by(played: Match, act: Act) -> Bool {
  played.monitor == :act(act) and played.end.sum.remainder == 0
}

// The featured match was played, it's tighter than all before it, and none after it is tighter.
spec fn Results.features_the_tightest(self) -> Bool {
  any at in 0..@history.size {
    @history[at] == @featured and is_first_tightest(@history, at)
  }
}

spec fn is_first_tightest(all: [Match], at: Int) -> Bool {
  0 <= at < all.size
    and every other in all { not is_tighter(other.tightness(), all[at].tightness()) }
    and every i in 0..at { is_tighter(all[at].tightness(), all[i].tightness()) }
}

spec fn is_tighter(a: Tightness, b: Tightness) -> Bool {
  if a.near_misses != b.near_misses { return a.near_misses > b.near_misses }
  if a.cards_dodged != b.cards_dodged { return a.cards_dodged > b.cards_dodged }
  a.turns > b.turns
}

data Pairing { escapist: Act, monitor: Act }

const pairings: List<Pairing> = Act.all.flat_map(escapist => {
  Act.all.filter(monitor => monitor != escapist).map(monitor => Pairing { escapist, monitor })
})

// A round is all of the matches on one deal.
const matches_per_round = Act.all.size * (Act.all.size - 1)

// Each act runs from each other act once, and never from itself.
claim every escapist: Act, monitor: Act {
  pairings.count(pairing => pairing == Pairing { escapist, monitor })
    == if escapist == monitor { 0 } else { 1 }
}

fn play_round(deal: Deal) -> List<Match> {
  claim result.size == pairings.size
  claim every i, played in result {
    played.end.deal == deal
      and played.escapist == :act(pairings[i].escapist)
      and played.monitor == :act(pairings[i].monitor)
  }

  pairings.map(pairing => matches.play(deal, pairing.escapist, pairing.monitor))
}

// Results always feature a match, so they start with the first one.
fn Results.new(program: Program, first: Match) -> Results {
  claim result.program == program and result.history == [first]
  claim result.is_tallied() and result.features_the_tightest()
  claim result.scores.sum(score => score.escapes + score.catches) == 1

  scores = Act.all.map(act => Score { act, escapes: 0, catches: 0 })
  var results = Results { program, match_count: 0, scores, featured: first }
  results.tally(first)
  results
}

fn Results.tally(edit self, played: Match) {
  proved require @is_tallied()
  claim @history == old @history + [played] and @is_tallied()
  claim @match_count == old @match_count + 1
  claim @scores.sum(score => score.escapes + score.catches)
    == (old @scores).sum(score => score.escapes + score.catches) + 1

  @history = proof_only(@history + [played])
  @match_count += 1
  winner = played.winner else panic("acts play to the end")
  :act(act) = played.player(winner) else panic("only acts enter a tournament")
  edit score = @scores[Int(act)]
  match winner {
    :escapist => score.escapes += 1
    :monitor => score.catches += 1
  }
}

// Of matches that are equally tight, the earliest stays featured.
fn Results.record(edit self, played: Match) {
  proved require @is_tallied() and @features_the_tightest()
  claim @history == old @history + [played] and @is_tallied() and @features_the_tightest()
  claim @match_count == old @match_count + 1
  claim @scores.sum(score => score.escapes + score.catches)
    == (old @scores).sum(score => score.escapes + score.catches) + 1

  @tally(played)
  if played.tightness() > @featured.tightness() { @featured = played }
}

fn Results.record_round(edit self, round: [Match]) {
  proved require @is_tallied() and @features_the_tightest()
  claim @history == old @history + round and @is_tallied() and @features_the_tightest()
  claim @scores.sum(score => score.escapes + score.catches)
    == (old @scores).sum(score => score.escapes + score.catches) + round.size

  for played in round { @record(played) }
}

pub fn run(program: Program) -> Results {
  claim result.program == program

  // Each deal has a round, in which each of the pairings plays it.
  claim result.history.size == matches_per_round * program.deal_count
  claim every i, played in result.history {
    played.end.deal == program.deal(i / matches_per_round)
      and played.escapist == :act(pairings[i % matches_per_round].escapist)
      and played.monitor == :act(pairings[i % matches_per_round].monitor)
  }

  // Every win goes to the act that earned it, and none is lost or counted twice.
  claim result.is_tallied()
  claim result.scores.sum(score => score.escapes + score.catches) == result.match_count

  // No match with more near misses is passed over.
  claim result.features_the_tightest()
  claim every played in result.history {
    played.tightness().near_misses <= result.featured.tightness().near_misses
  }

  first_round = play_round(program.deal(0))
  var results = Results(program, first_round[0])
  results.record_round(first_round[1..])
  for number in 1..program.deal_count {
    invariant results.is_tallied() and results.history.size == matches_per_round * number
    invariant every i, played in results.history {
      played.end.deal == program.deal(i / matches_per_round)
        and played.escapist == :act(pairings[i % matches_per_round].escapist)
        and played.monitor == :act(pairings[i % matches_per_round].monitor)
    }

    results.record_round(play_round(program.deal(number)))
  }

  results
}

fn Program.deal(self, number: Int) -> Deal {
  claim if @divisor is none { result == deals.deal(@seed, number, @hand_size) }
  claim if @divisor is some(chosen) {
    result == deals.deal(@seed, number, @hand_size).with_divisor(chosen)
  }

  dealt = deals.deal(@seed, number, @hand_size)
  if @divisor is some(chosen) { dealt.with_divisor(chosen) } else { dealt }
}

// How many deals are played with another opening than the one that the seed dealt.
pub fn Program.moved_openings(self) -> Int {
  var moved = 0
  for number in 0..@deal_count {
    if @moves_opening(number) { moved += 1 }
  }

  moved
}

fn Program.moves_opening(self, number: Int) -> Bool {
  // Only a chosen divisor moves an opening, and just one that's a multiple of it or is smaller.
  claim if @divisor is none { not result }
  claim if @divisor is some(chosen) {
    dealt = deals.deal(@seed, number, @hand_size).opening
    result == (dealt % chosen == 0 or dealt < chosen)
  }

  @divisor is not none and @deal(number).opening != deals.deal(@seed, number, @hand_size).opening
}

pub data Standing { place: Int, score: Score }

// The acts with the most wins come first. Acts that are level share a place.
pub fn Results.standings(self) -> List<Standing> {
  claim is_permutation(result.map(row => row.score), @scores)
  claim every i in 1..result.size { result[i - 1].score.wins() >= result[i].score.wins() }
  claim every row in result {
    row.place
      == 1 + @scores.count(
        other => other.escapes + other.catches > row.score.escapes + row.score.catches
      )
  }

  @scores.sorted_by(score => -score.wins()).map(score => {
    Standing { place: 1 + @scores.count(other => other.wins() > score.wins()), score }
  })
}
