// The mark that a slip leaves on its rope.
import markup
import ./cues { Cues }
import ./lettering { Lettering, Point }
import ./motion { shifted }
import ./staircase { Staircase }

const art: Html = embed "art/slip.svg"
const art_size = 24

pub fn draw(stairs: Staircase, cues: Cues) -> Html {
  Html.join(cues.turns.filter(cue => cue.slip is not none).map(cue => {
    cues.reel.show_from(cue.lands, mark(stairs.place_of_mark(cue.step), stairs.mark_size()))
  }))
}

// Says what the marks mean. `at` is where its words start.
pub fn legend(at: Point) -> Html {
  words = Lettering { size: 20, color: :ink, anchor: :start, is_aside: true }
  Html.join([
    mark(Point { x: at.x - 22, y: at.y - 16 }, art_size),
    words.write(at, "marks the rope of each slip"),
  ])
}

fn mark(at: Point, size: Int) -> Html {
  shifted(at, "<g transform='scale({(F64(size) / F64(art_size)).to_fixed(2)})'>{art}</g>")
}
