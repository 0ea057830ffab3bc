// The middle of the poster, where the featured match is replayed in the school corridor.
import markup
import ../matches { Match }
import ./cues { Cues }
import ./staircase { Staircase }

const corridor: Html = embed "art/corridor.svg"
const door: Html = embed "art/door.svg"

pub fn draw(played: Match) -> Html {
  stairs = Staircase(played)
  cues = Cues(played)
  """
    {corridor}<g transform="translate(1125 1290)">{door}</g>
    {stairs.draw(played, cues)}
    """
}
