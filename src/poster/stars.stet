// The stars that near misses earn, on the ropes and in a tally beside them.
import markup
import ../matches { Match }
import ./cues { Cue, Cues }
import ./lettering { Lettering, Point }
import ./motion { Key, shifted }
import ./staircase { Staircase }

pub fn draw(played: Match, stairs: Staircase, cues: Cues) -> Html {
  heading = Lettering { size: 21, color: :gold, anchor: :start }.write(
    Point { x: 68, y: 882 },
    "NEAR MISSES",
  )
  misses = cues.turns.filter(cue => cue.turn.is_near_miss())
  var stars = List<Html>()
  for earlier, cue in misses { stars.push(near_miss(cue, earlier, stairs, cues)) }
  dodged = Lettering { size: 17, color: :chalk, anchor: :start, is_aside: true }.write(
    Point { x: 68, y: 948 },
    "deadly cards dodged: {played.tightness().cards_dodged}",
  )
  "{heading}{stars}{cues.reel.show_from(cues.finale, dodged)}"
}

// A cry beside the acrobat, a star on his rope, and another in the tally.
fn near_miss(cue: Cue, earlier: Int, stairs: Staircase, cues: Cues) -> Html {
  reel = cues.reel
  perch = stairs.perch(cue.step)
  words = Lettering { size: 21, color: :red }.write(Point { x: 0, y: 7 }, "PHEW!")
  bubble: Html =
    "<ellipse rx='54' ry='24' class='cream'/><path d='M-40 8L-66 22L-30 18Z' class='cream'/>{words}"
  growth = [
    Key { time: cue.lands, transform: :scale(0) },
    Key { time: cue.lands + 250, transform: :scale(1) },
  ]
  star: Html = "<use href='#star' transform='scale(.75)' class='gold'/>"
  Html.join([
    reel.show_between(
      cue.lands,
      cue.lands + 1600,
      shifted(Point { x: perch.x + 100, y: perch.y - 92 }, bubble),
    ),
    shifted(stairs.place_of_star(cue.step), reel.animate(growth, star)),
    shifted(Point { x: 83 + 32 * earlier, y: 909 }, reel.animate(growth, star)),
  ])
}
