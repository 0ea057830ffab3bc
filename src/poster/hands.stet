// The two face-up hands. Each card keeps its slot, and leaves its outline there when it's played.
import markup
import ../chase { Chase, Role }
import ../division { Digit }
import ../matches { Match }
import ./cues { Cue, Cues }
import ./lettering { Color, Lettering, Point, Span }
import ./motion { place, shifted, trembling }
import ./staircase { Staircase, role_color }

const left = 66
const width = 384
const widest_slot = 64

// A longer name would reach the ropes and their marks.
const name_width = 326

pub fn draw(played: Match, stairs: Staircase, cues: Cues) -> Html {
  Html.join(Role.all.map(role => hand(played, role, stairs, cues)))
}

fn hand(played: Match, role: Role, stairs: Staircase, cues: Cues) -> Html {
  dealt = copy Chase(played.end.deal).hand(role)
  slot_width = min(widest_slot, width / dealt.size)
  y = if role == :escapist { 1085 } else { 1232 }
  var parts: List<Html> = [name_plate(played, role, y - 50, cues)]
  for slot, digit in dealt {
    card = Card { digit, role, width: slot_width - 7 }
    at = Point { x: left + slot * slot_width + slot_width / 2, y }
    parts.push(card.whole_match(at, turn_played(dealt, slot, role, cues), stairs, cues))
  }

  "<g id='{role.name}'>{parts}</g>"
}

// An arrow points at the player whose turn it is.
fn name_plate(played: Match, role: Role, y: Int, cues: Cues) -> Html {
  style = Lettering { size: 21, color: role_color(role), anchor: :start }
  title = Lettering { ..style, size: 16, color: :cream }.write(
    Point { x: left + 30, y: y - 23 },
    role.title.upper_ascii(),
  )
  name =
    style.fit_spans(Point { x: left + 30, y }, name_width, [Span.of_player(played.player(role))])
  arrow: Html = "<path d='M{left + 2} {y - 33}l21 15l-21 15Z' class='{style.color.name}'/>"
  arrows = cues.turns
    .filter(cue => cue.turn.before.mover() == role)
    .map(cue => cues.reel.show_between(cue.starts, cue.lands, arrow))
  "{title}{name}{arrows}"
}

// When the card in this slot is played, if it ever is. Of equal cards, the leftmost goes first.
fn turn_played(dealt: [Digit], slot: Int, role: Role, cues: Cues) -> Cue? {
  plays = cues.turns.filter(cue => cue.turn.before.mover() == role and cue.turn.card == dealt[slot])
  plays.get(dealt[..slot].count(digit => digit == dealt[slot]))
}

type Card { digit: Digit, role: Role, width: Int }

fn Card.whole_match(self, at: Point, played: Cue?, stairs: Staircase, cues: Cues) -> Html {
  reel = cues.reel
  face = @face(role_color(@role), :ink)
  leaves = played?.picks else reel.length
  warnings = cues.turns
    .filter(cue => cue.starts < leaves)
    .map(cue => reel.show_between(cue.starts, cue.picks, @warning(cue)))
  resting = shifted(at, "{@face(:spent, :chalk)}{reel.show_between(0, leaves, face)}{warnings}")
  cue = played else return resting

  flight = [place(cue.picks, at), place(cue.joins, stairs.place_in_dividend(cue.step))]
  "{resting}{reel.show_between(cue.picks, cue.joins, reel.animate(flight, face))}"
}

// The fatal digit trembles in either hand. The Escapist's other deadly cards are traps.
fn Card.warning(self, cue: Cue) -> Html {
  if cue.turn.before.sum.fatal_digit() == @digit {
    "{trembling(@face(:red, :cream))}{@tag("FATAL")}"
  } else if @role == :escapist and cue.turn.deadly_cards().has(@digit) {
    @tag("TRAP")
  } else {
    ""
  }
}

fn Card.face(self, paper: Color, print: Color) -> Html {
  digit = Lettering { size: 40, color: print }.write(Point { x: 0, y: 14 }, "{@digit}")
  "<rect x='{-@width / 2}' y='-36' width='{@width}' height='72' rx='7' class='card {paper.name}'/>{digit}"
}

fn Card.tag(self, word: Str) -> Html {
  label = Lettering { size: 15, color: :cream }.fit(Point { x: 0, y: 42 }, @width - 4, word)
  "<rect x='{-@width / 2 - 2}' y='27' width='{@width + 4}' height='20' rx='4' class='red'/>{label}"
}
