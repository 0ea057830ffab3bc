// The spotlight, where the fatal digit trembles before each choice.
import markup
import ../chase { Chase }
import ../commentary
import ../matches { Match }
import ./cues { Cues }
import ./lettering { Lettering, Point }
import ./motion { shifted, trembling }

const lamp: Html = embed "art/lamp.svg"
const pool: Html = "<circle r='100' fill='#fff6d8'/>"
const center = Point { x: 985, y: 580 }

pub fn draw(played: Match, cues: Cues) -> Html {
  threats =
    cues.turns.map(cue => cues.reel.show_between(cue.starts, cue.lands, threat(cue.turn.before)))
  ending = cues.reel.show_from(cues.finale, outcome(played))
  shifted(center, "{lamp}<g id='spotlight'>{threats}{ending}</g>")
}

fn threat(game: Chase) -> Html {
  divisor = game.sum.divisor
  lowest = 10 * game.sum.remainder
  fatal = game.sum.fatal_digit() else {
    words = Lettering { size: 27, color: :chalk }
    return Html.join([
      words.write(Point { x: 0, y: -6 }, "NO FATAL"),
      words.write(Point { x: 0, y: 28 }, "DIGIT"),
      notes("No multiple of {divisor}", "from {lowest} to {lowest + 9}"),
    ])
  }

  even = lowest + fatal
  Html.join([
    pool,
    Lettering { size: 18, color: :ink }.write(Point { x: 0, y: -56 }, "FATAL DIGIT"),
    trembling(Lettering { size: 140, color: :red }.write(Point { x: 0, y: 66 }, "{fatal}")),
    notes(commentary.holder(game, fatal), "{even} = {even / divisor} × {divisor}"),
  ])
}

fn outcome(played: Match) -> Html {
  cry = if played.winner == :escapist { "ESCAPED!" } else { "CAUGHT!" }
  Html.join([
    pool,
    Lettering { size: 28, color: :red }.write(Point { x: 0, y: -18 }, cry),
    Lettering { size: 19, color: :ink }.write(Point { x: 0, y: 10 }, "remainder"),
    Lettering { size: 62, color: :ink }.write(Point { x: 0, y: 68 }, "{played.end.sum.remainder}"),
  ])
}

fn notes(first: Str, second: Str) -> Html {
  Html.join([
    Lettering { size: 24, color: :cream }.write(Point { x: 0, y: 144 }, first),
    Lettering { size: 22, color: :chalk }.write(Point { x: 0, y: 176 }, second),
  ])
}
