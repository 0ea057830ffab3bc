// The ringmaster's words under the stage.
import markup
import ../commentary
import ../matches { Match }
import ./cues { Cue, Cues }
import ./lettering { Lettering, Point, Span }

// Each caption stays up until the next one is due.
pub fn draw(played: Match, cues: Cues) -> Html {
  opening = two_lines(
    [:ordinary("They take turns to bring down a digit. If the sum comes out even, he's caught!")],
    "A trap is a card that would make one of the Monitor's digits fatal.",
  )
  var lines: List<(Int, Html)> = [(0, opening)]
  for cue in cues.turns { lines.push((cue.divides, turn_caption(cue))) }
  lines.push((cues.finale + 1500, final_caption(played)))
  captions = List.filled_by(lines.size, index => {
    end = if index + 1 < lines.size { lines[index + 1].0 } else { cues.reel.length }
    cues.reel.show_between(lines[index].0, end, lines[index].1)
  })

  "<g id='captions'>{captions}</g>"
}

fn turn_caption(cue: Cue) -> Html {
  choice = commentary.choice(cue.turn)
  match (commentary.near_miss(cue.turn), cue.slip.map(slip => commentary.slip(slip))) {
    (none, none) => one_line(choice)
    (some(remark), none) | (none, some(remark)) => two_lines([:ordinary(choice)], remark)
    (some(miss), some(slip)) => three_lines(choice, miss, slip)
  }
}

fn final_caption(played: Match) -> Html {
  verdict = commentary.verdict(played)
  two_lines(
    [:ordinary(verdict.before), Span.of_player(verdict.winner), :ordinary(verdict.after)],
    commentary.answer(played),
  )
}

fn one_line(words: Str) -> Html {
  Lettering { size: 27, color: :cream }.fit(Point { x: 600, y: 1405 }, 1090, words)
}

fn two_lines(first: [Span], second: Str) -> Html {
  style = Lettering { size: 27, color: :gold }
  Html.join([
    Lettering { ..style, color: :cream }.fit_spans(Point { x: 600, y: 1387 }, 1090, first),
    style.fit(Point { x: 600, y: 1424 }, 1090, second),
  ])
}

// Three lines need smaller letters to fit the band.
fn three_lines(first: Str, second: Str, third: Str) -> Html {
  style = Lettering { size: 22, color: :gold }
  Html.join([
    Lettering { ..style, color: :cream }.fit(Point { x: 600, y: 1376 }, 1090, first),
    style.fit(Point { x: 600, y: 1403 }, 1090, second),
    style.fit(Point { x: 600, y: 1430 }, 1090, third),
  ])
}
