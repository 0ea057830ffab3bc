// The ringmaster's words under the stage, and the stars that mark the near misses.
import markup
import ../commentary
import ../matches { Match }
import ./cues { Cue, Cues }
import ./lettering { Lettering, Point, Span }
import ./motion { Key, shifted }
import ./staircase { Staircase }

pub fn draw(played: Match, stairs: Staircase, cues: Cues) -> Html {
  misses = cues.turns.filter(cue => cue.turn.is_near_miss())
  var marks = List<Html>()
  for earlier, cue in misses { marks.push(near_miss(cue, earlier, stairs, cues)) }
  total = Lettering { size: 17, color: :chalk, anchor: :start, is_aside: true }.write(
    Point { x: 68, y: 948 },
    "deadly cards dodged: {played.tightness().cards_dodged}",
  )
  tally = Lettering { size: 21, color: :gold, anchor: :start }.write(
    Point { x: 68, y: 882 },
    "NEAR MISSES",
  )
  final_total = cues.reel.show_from(cues.finale, total)
  "<g id='captions'>{running_commentary(played, cues)}</g>{tally}{marks}{final_total}"
}

// Each caption stays up until the next one is due.
fn running_commentary(played: Match, cues: Cues) -> Html {
  opening = two_lines(
    [:ordinary("They take turns to bring down a digit. If the sum comes out even, he's caught!")],
    "A trap is a card that would make one of the Monitor's digits fatal.",
  )
  var lines: List<(Int, Html)> = [(0, opening)]
  for cue in cues.turns { lines.push((cue.divides, turn_caption(cue))) }
  lines.push((cues.finale + 1500, final_caption(played)))
  Html.join(List.filled_by(lines.size, index => {
    end = if index + 1 < lines.size { lines[index + 1].0 } else { cues.reel.length }
    cues.reel.show_between(lines[index].0, end, lines[index].1)
  }))
}

fn turn_caption(cue: Cue) -> Html {
  choice = commentary.choice(cue.turn)
  match (commentary.near_miss(cue.turn), cue.slip.map(slip => commentary.slip(slip))) {
    (none, none) => one_line(choice)
    (some(remark), none) | (none, some(remark)) => two_lines([:ordinary(choice)], remark)
    (some(miss), some(slip)) => three_lines(choice, miss, slip)
  }
}

fn final_caption(played: Match) -> Html {
  verdict = commentary.verdict(played)
  two_lines(
    [:ordinary(verdict.before), Span.of_player(verdict.winner), :ordinary(verdict.after)],
    commentary.answer(played),
  )
}

fn one_line(words: Str) -> Html {
  Lettering { size: 27, color: :cream }.fit(Point { x: 600, y: 1405 }, 1090, words)
}

fn two_lines(first: [Span], second: Str) -> Html {
  style = Lettering { size: 27, color: :gold }
  Html.join([
    Lettering { ..style, color: :cream }.fit_spans(Point { x: 600, y: 1387 }, 1090, first),
    style.fit(Point { x: 600, y: 1424 }, 1090, second),
  ])
}

// Three lines need smaller letters to fit the band.
fn three_lines(first: Str, second: Str, third: Str) -> Html {
  style = Lettering { size: 22, color: :gold }
  Html.join([
    Lettering { ..style, color: :cream }.fit(Point { x: 600, y: 1376 }, 1090, first),
    style.fit(Point { x: 600, y: 1403 }, 1090, second),
    style.fit(Point { x: 600, y: 1430 }, 1090, third),
  ])
}

// A cry beside the acrobat, a star on his rope, and another in the tally.
fn near_miss(cue: Cue, earlier: Int, stairs: Staircase, cues: Cues) -> Html {
  reel = cues.reel
  perch = stairs.perch(cue.step)
  words = Lettering { size: 21, color: :red }.write(Point { x: 0, y: 7 }, "PHEW!")
  bubble: Html =
    "<ellipse rx='54' ry='24' class='cream'/><path d='M-40 8L-66 22L-30 18Z' class='cream'/>{words}"
  growth = [
    Key { time: cue.lands, transform: :scale(0) },
    Key { time: cue.lands + 250, transform: :scale(1) },
  ]
  star: Html = "<use href='#star' transform='scale(.75)' class='gold'/>"
  Html.join([
    reel.show_between(
      cue.lands,
      cue.lands + 1600,
      shifted(Point { x: perch.x + 100, y: perch.y - 92 }, bubble),
    ),
    shifted(stairs.place_of_star(cue.step), reel.animate(growth, star)),
    shifted(Point { x: 83 + 32 * earlier, y: 909 }, reel.animate(growth, star)),
  ])
}
