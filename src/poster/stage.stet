// The middle of the poster, where the match is replayed in the school corridor.
import markup
import ../inquest { Slip }
import ../matches { Match }
import ./captions
import ./cues { Cues }
import ./hands
import ./marks
import ./performers
import ./spotlight
import ./staircase { Staircase }
import ./stars

const corridor: Html = embed "art/corridor.svg"

pub fn draw(played: Match, slips: [Slip]) -> Html {
  require played.winner is not none

  stairs = Staircase(played)
  cues = Cues(played, slips)
  Html.join([
    corridor,
    stairs.draw(played, cues),
    marks.draw(stairs, cues),
    spotlight.draw(played, cues),
    captions.draw(played, cues),
    stars.draw(played, stairs, cues),
    performers.draw(played, stairs, cues),
    hands.draw(played, stairs, cues),
  ])
}
