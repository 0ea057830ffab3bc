// The plain text that the command prints.
import unicode
import ./chase { Chase, Role }
import ./commentary
import ./division { Sum }
import ./inquest { Inquest, Slip, slip_at }
import ./matches { Match }
import ./tournament { Results }

const title = "THE GREAT REMAINDER ESCAPE"

pub fn describe_tournament(results: Results) -> Text {
  "{title}\n{summary(results)}\n\n{standings(results)}\n"
    + narrate("THE TIGHTEST MATCH", results.featured, [])
}

pub fn describe_single_match(played: Match, inquest: Inquest) -> Text {
  text = "{title}\n\n{narrate("THE MATCH", played, inquest.slips)}"
  if played.winner is none { return text }
  "{text}\n{commentary.best_play(inquest)}\n{commentary.turning_point(inquest)}\n"
}

pub fn summary(results: Results) -> Text {
  program = results.program
  deals = program.deal_count.with_noun("deal", "deals")
  divisor: Text = if program.divisor is some(chosen) { ", divisor {chosen}" } else { "" }
  moved = program.moved_openings()
  notice: Text = if moved == 0 { "" } else { " ({moved.with_noun("opening")} moved to suit it)" }
  "{results.match_count.with_commas()} matches: every pair, both sides, {deals} "
    + "of {program.hand_size} cards each, seed {program.seed}{divisor}{notice}"
}

fn standings(results: Results) -> Text {
  var rows: List<List<Text>> = [["", "Act", "Wins", "Escapes", "Catches"]]
  for standing in results.standings() {
    score = standing.score
    rows.push([
      "{standing.place}",
      score.act.title,
      "{score.wins()}",
      "{score.escapes}",
      "{score.catches}",
      score.act.billing,
    ])
  }

  unicode.format_table(rows, [:right, :left, :right, :right, :right])
}

// The cast, the working, each turn, and how it ended or who is to play.
fn narrate(heading: Str, played: Match, slips: [Slip]) -> Text {
  start = Chase(played.end.deal)
  cast: List<List<Text>> = Role.all.map(role => [
    role.title,
    played.player(role).title(),
    commentary.cards(start.hand(role)),
  ])
  var text = "{heading}: {commentary.tightness(played)}\n"
  text += "{unicode.format_table(cast, [])}\n{working(played.end.sum)}\n"
  for index, turn in played.turns {
    number = "{index + 1}".pad_start(2)
    text += "{number}. {commentary.threat(turn.before)} {commentary.choice(turn)}\n"
    if commentary.near_miss(turn) is some(line) { text += "    {line}\n" }
    if slip_at(slips, index + 1) is some(slip) { text += "    {commentary.slip(slip)}\n" }
  }

  if not played.turns.is_empty() { text += "\n" }
  if played.winner is none { return text + "{commentary.prompt(played)}\n" }
  text + "{commentary.verdict(played)}\n{commentary.answer(played)}\n"
}

// The sum, set out as it would be in an exercise book.
fn working(sum: Sum) -> Text {
  problem = "{sum.divisor} ) {sum.dividend}"
  var lines: List<Text> = [
    "{sum.quotient}".pad_start(problem.size),
    "_".repeat("{sum.dividend}".size + 2).pad_start(problem.size),
    problem,
  ]
  for index, step in sum.steps {
    width = problem.size - (sum.steps.size - 1 - index)
    if index > 0 { lines.push("{step.partial}".pad_start(width)) }
    lines.push("-{step.product}".pad_start(width))
    lines.push("-".repeat("{step.partial}".size).pad_start(width))
  }

  lines.push("{sum.remainder}".pad_start(problem.size))
  lines.join("\n") + "\n"
}
