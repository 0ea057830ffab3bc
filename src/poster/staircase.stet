// The working of the sum, in which the line under each subtraction is a tightrope.
import markup
import ../chase { Role }
import ../division { Step }
import ../matches { Match }
import ./cues { Cue, Cues }
import ./lettering { Color, Lettering, Point }
import ./motion { Key, Reel, place, shifted }

// The last rope of a full match ends by the fire door, whatever the size of the hands.
const bar_y = 468
const last_rope_y = 1252
const last_column_x = 742
const widest_sum = 550
const widest_column = 54

// How far to the right of a step's last digit a performer stands. The dividend can be three columns
// past the Monitor's step, and his elbow has to clear it.
const perch_offset = 174

// Where things go. Column 0 is the dividend's first digit, so step n ends in column n + 1.
pub type Staircase { pub readonly rope_count: Int, column_width: Int, step_height: Int }

pub fn Staircase.new(played: Match) -> Staircase {
  rope_count = 2 * played.end.deal.escapist.size + 1
  Staircase {
    rope_count,
    column_width: min(widest_column, widest_sum / rope_count),
    step_height: (last_rope_y - bar_y) / rope_count,
  }
}

fn Staircase.x(self, column: Int) -> Int { last_column_x - (@rope_count - column) * @column_width }

// Rope -1 is the bar over the dividend.
fn Staircase.rope_y(self, step: Int) -> Int { bar_y + (step + 1) * @step_height }

fn Staircase.digit_size(self) -> Int { min(44, @step_height * 53 / 100) }

// The baselines of the lines of figures that are just over and just under a rope.
fn Staircase.over(self, step: Int) -> Int { @rope_y(step) - @digit_size() / 5 }
fn Staircase.under(self, step: Int) -> Int { @rope_y(step) + @digit_size() * 9 / 10 }

// Where a performer stands on a step's rope.
pub fn Staircase.perch(self, step: Int) -> Point {
  Point { x: @x(step + 1) + perch_offset, y: @rope_y(step) }
}

// Where the Monitor stands while the acrobat is on this step's rope. Small steps need two ropes
// between them, or he'd be standing on the acrobat's head.
pub fn Staircase.perch_behind(self, step: Int) -> Point {
  @perch(max(step - if @step_height >= 70 { 1 } else { 2 }, -1))
}

// Where a near miss's star goes on its rope, in the first column past the figures there. He lasts
// at least two more turns, so that's never past the sum's last column, and the performers end up
// further right.
pub fn Staircase.place_of_star(self, step: Int) -> Point {
  Point { x: @x(step + 3), y: @rope_y(step) }
}

// Where a slip's mark hangs from its rope. Nothing is written under the left end, and the stars and
// the performers keep to the right of the figures, even if the slip is the last turn.
pub fn Staircase.place_of_mark(self, step: Int) -> Point {
  Point { x: @x(step - 1) - @digit_size() / 2, y: @rope_y(step) }
}

pub fn Staircase.mark_size(self) -> Int { min(32, @digit_size()) }

// The middle of the digit that this step adds to the dividend.
pub fn Staircase.place_in_dividend(self, step: Int) -> Point {
  Point { x: @x(step + 1), y: @under(-1) - @digit_size() / 3 }
}

// A digit keeps the color of the hand that it came from.
pub table role_color(role: Role) -> Color {
  :escapist => :gold
  :monitor  => :blue
}

// The opening step is there from the start, and each turn adds one more.
pub fn Staircase.draw(self, played: Match, cues: Cues) -> Html {
  sum = played.end.sum
  opening = [
    @bracket(sum.divisor),
    @figures(sum.opening, 1, @under(-1), :cream),
    @subtraction(0, sum.steps[0]),
    shifted(@rope_start(0), @rope(0)),
    @figures(sum.steps[0].remainder, 1, @under(0), :cream),
  ]
  turns = cues.turns.map(cue => @unroll(cue, sum.steps[cue.step], cues.reel))
  "<g id='working'>{@guides()}{Html.join(opening)}{turns}</g>"
}

fn Staircase.unroll(self, cue: Cue, step: Step, reel: Reel) -> Html {
  number = cue.step
  color = role_color(cue.turn.before.mover())
  in_dividend = @figures(step.digit, number + 1, @under(-1), color)
  fall = [
    place(cue.joins, Point { x: 0, y: @under(-1) - @under(number - 1) }),
    place(cue.divides, Point { x: 0, y: 0 }),
  ]
  falling = reel.animate(fall, @figures(step.digit, number + 1, @under(number - 1), color))
  stretch = [
    Key { time: cue.divides, transform: :stretch(0, 1) },
    Key { time: cue.leaps, transform: :stretch(1, 1) },
  ]
  rope = shifted(@rope_start(number), reel.animate(stretch, @rope(number)))
  Html.join([
    reel.show_from(cue.joins, "{in_dividend}{falling}"),
    reel.show_from(cue.divides, "{@subtraction(number, step)}{rope}"),
    reel.show_from(cue.lands, @figures(step.remainder, number + 1, @under(number), :cream)),
  ])
}

// Writes a number with one digit to a column, ending in `last_column`.
fn Staircase.figures(self, number: Int, last_column: Int, y: Int, color: Color) -> Html {
  digits = "{number}".char_list()
  style = Lettering { size: @digit_size(), color }
  Html.join(List.filled_by(digits.size, index => {
    style.write(Point { x: @x(last_column + 1 - digits.size + index), y }, "{digits[index]}")
  }))
}

// The step's digit of the quotient, and the multiple of the divisor that it takes away.
fn Staircase.subtraction(self, number: Int, step: Step) -> Html {
  first_x = @x(number + 2 - "{step.product}".size)
  minus = Lettering { size: @digit_size() * 3 / 4, color: :chalk }.write(
    Point { x: first_x - @digit_size() * 3 / 4, y: @over(number) - 3 },
    "−",
  )
  times = @figures(step.times, number + 1, @over(-1) - 3, :cream)
  "{times}{minus}{@figures(step.product, number + 1, @over(number), :chalk)}"
}

fn Staircase.bracket(self, divisor: Int) -> Html {
  x = @x(0) - @digit_size() - 18
  depth = @digit_size() + 6
  label = Lettering { size: @digit_size(), color: :cream, anchor: :end }.write(
    Point { x: x - 6, y: @under(-1) },
    "{divisor}",
  )
  """
    <path d="M{x} {bar_y + depth}q18 {-depth / 2} 0 {-depth}H{last_column_x + 26}" fill="none" stroke="#fbefd0" stroke-width="4" stroke-linejoin="round"/>{label}
    """
}

fn Staircase.rope_start(self, step: Int) -> Point {
  Point { x: @x(max(step - 1, 0)) - @digit_size() - 8, y: @rope_y(step) }
}

fn Staircase.rope_length(self, step: Int) -> Int { @perch(step).x + 22 - @rope_start(step).x }

// Faint lines for all of the ropes, which show how far he still has to go.
fn Staircase.guides(self) -> Html {
  Html.join(List.filled_by(@rope_count, step => {
    start = @rope_start(step)
    length = @rope_length(step)
    """
      <path d="M{start.x} {start.y}h{length}" class="guide"/>
      <circle cx="{start.x}" cy="{start.y}" r="5" class="peg"/>
      <circle cx="{start.x + length}" cy="{start.y}" r="5" class="peg"/>
      """
  }))
}

// A rope that starts at the origin.
fn Staircase.rope(self, step: Int) -> Html {
  length = @rope_length(step) - 5
  "<path d='M5 0H{length}' class='rope'/><path d='M5 0H{length}' class='twist'/>"
}
