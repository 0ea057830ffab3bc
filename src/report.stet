// The plain text that the command prints.
import unicode
import ./tournament { Results }

pub fn report(results: Results) -> Text {
  "THE GREAT REMAINDER ESCAPE\n{summary(results)}\n\n{standings(results)}"
}

pub fn summary(results: Results) -> Text {
  program = results.program
  deals = program.deal_count.with_noun("deal", "deals")
  "{results.match_count.with_commas()} matches: every pair, both sides, {deals} "
    + "of {program.hand_size} cards each, seed {program.seed}"
}

fn standings(results: Results) -> Text {
  var rows: List<List<Text>> = [["", "Act", "Wins", "Escapes", "Catches"]]
  for standing in results.standings() {
    score = standing.score
    rows.push([
      "{standing.place}",
      score.act.title,
      "{score.wins()}",
      "{score.escapes}",
      "{score.catches}",
      score.act.billing,
    ])
  }

  unicode.format_table(rows, [:right, :left, :right, :right, :right])
}
