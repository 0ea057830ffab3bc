// The acrobat, who wears the remainder on his chest, and the Hall Monitor who follows him down.
import markup
import ../matches { Match }
import ./cues { Cues }
import ./lettering { Lettering, Point }
import ./motion { Key, place, shifted }
import ./staircase { Staircase }

const acrobat_art: Html = embed "art/acrobat.svg"
const monitor_art: Html = embed "art/monitor.svg"
const net_art: Html = embed "art/net.svg"
const door_art: Html = embed "art/door.svg"

const door_hinge = Point { x: 1125, y: 1290 }
const doorway = Point { x: 1055, y: 1286 }

// The net's angles, in degrees below the horizontal.
const net_raised = -12
const net_swiped = 62
const net_dropped = -5

pub fn draw(played: Match, stairs: Staircase, cues: Cues) -> Html {
  "{door(played, cues)}{acrobat(played, stairs, cues)}{monitor(played, stairs, cues)}"
}

fn door(played: Match, cues: Cues) -> Html {
  if played.winner == :monitor { return shifted(door_hinge, door_art) }
  swing = [
    Key { time: cues.finale, transform: :stretch(1, 1) },
    Key { time: cues.finale + 500, transform: :stretch(0, 1) },
  ]
  shifted(door_hinge, cues.reel.animate(swing, door_art))
}

// A jump along a parabola that rises `height` above the straight line.
fn jump(start: Int, end: Int, from: Point, to: Point, height: Int) -> List<Key> {
  pieces = 6
  List.filled_by(pieces + 1, piece => {
    lift = 4 * height * piece * (pieces - piece) / (pieces * pieces)
    at = Point {
      x: from.x + (to.x - from.x) * piece / pieces,
      y: from.y + (to.y - from.y) * piece / pieces - lift,
    }

    place(start + (end - start) * piece / pieces, at)
  })
}

// He turns a somersault at each near miss, and another on his way out of the door.
fn acrobat(played: Match, stairs: Staircase, cues: Cues) -> Html {
  var path = List<Key>(), somersaults = List<(Int, Int)>(), numbers = List<Html>()
  for cue in cues.turns {
    from = stairs.perch(cue.step - 1)
    path.append(jump(cue.leaps, cue.lands, from, stairs.perch(cue.step), 50))
    if cue.turn.is_near_miss() { somersaults.push((cue.leaps, cue.lands)) }
    numbers.push(
      cues.reel.show_between(cue.starts, cue.lands, chest(cue.turn.before.sum.remainder))
    )
  }

  numbers.push(cues.reel.show_from(cues.finale, chest(played.end.sum.remainder)))
  if played.winner == :escapist {
    (start, end) = (cues.finale + 500, cues.finale + 1400)
    path.append(jump(start, end, stairs.perch(played.turns.size), doorway, 110))
    somersaults.push((start, end))
  }

  body = cues.reel.animate(spins(somersaults), "{acrobat_art}<g id='chest'>{numbers}</g>")
  cues.reel.animate(path, body)
}

// One more whole turn between the start and the end of each somersault.
fn spins(somersaults: [(Int, Int)]) -> List<Key> {
  var keys: List<Key> = [spin(0, 0)]
  for earlier, (start, end) in somersaults {
    keys.append([spin(start, 360 * earlier), spin(end, 360 * (earlier + 1))])
  }

  keys
}

// He spins around his chest.
fn spin(time: Int, degrees: Int) -> Key {
  Key { time, transform: :rotate_about(degrees, Point { x: 0, y: -40 }) }
}

fn chest(remainder: Int) -> Html {
  Lettering { size: 24, color: :ink }.write(Point { x: 0, y: -31 }, "{remainder}")
}

// He swipes at each near miss, just after the acrobat has gone.
fn monitor(played: Match, stairs: Staircase, cues: Cues) -> Html {
  var path = List<Key>(), swings: List<Key> = [angle(0, net_raised)]
  for cue in cues.turns {
    from = stairs.perch_behind(cue.step - 1)
    path.append(jump(cue.lands - 150, cue.lands + 300, from, stairs.perch_behind(cue.step), 30))
    if cue.turn.is_near_miss() {
      swings.append([
        angle(cue.leaps, net_raised),
        angle(cue.leaps + 250, net_swiped),
        angle(cue.lands + 300, net_raised),
      ])
    }
  }

  if played.winner == :monitor {
    prey = stairs.perch(played.turns.size)
    (start, end) = (cues.finale + 300, cues.finale + 800)
    beside = Point { x: prey.x - 106, y: prey.y }
    path.append(jump(start, end, stairs.perch_behind(played.turns.size), beside, 50))
    swings.append([angle(end - 100, net_raised), angle(end + 100, net_dropped)])
  }

  swinging = cues.reel.animate(swings, net_art)
  net = shifted(Point { x: 20, y: -52 }, "<g id='net'>{swinging}</g>")
  cues.reel.animate(path, "<g id='pursuer'>{monitor_art}</g>{net}")
}

fn angle(time: Int, degrees: Int) -> Key { Key { time, transform: :rotate(degrees) } }

test "a jump starts and ends on its perches, and rises between them" {
  keys = jump(100, 700, Point { x: 0, y: 0 }, Point { x: 60, y: 60 }, 50)
  expect keys[0] == place(100, Point { x: 0, y: 0 })
  expect keys[3] == place(400, Point { x: 30, y: -20 })
  expect keys[6] == place(700, Point { x: 60, y: 60 })
}
