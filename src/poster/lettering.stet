// Lines of text for the poster.
import markup

// The cases are the names of classes in art/style.svg.
pub type Color = ink | red | cream | gold | blue | chalk | spent

// The cases are the values of SVG's text-anchor.
pub type Anchor = start | middle | end

pub data Point { x: Int, y: Int }

// An SVG can't measure its own text, so this is a generous guess for the widest font in the style.
const letter_width_percent = 62

pub data Lettering { size: Int, color: Color, anchor: Anchor = :middle, is_aside: Bool = false }

// `at` is on the baseline.
pub fn Lettering.write(self, at: Point, words: Str) -> Html {
  classes = if @is_aside { "{@color.name} aside" } else { "{@color.name}" }
  """
    <text x="{at.x}" y="{at.y}" font-size="{@size}" text-anchor="{@anchor.name}" class="{classes}">{words}</text>
    """
}

// Like `write`, but in smaller letters if the words would otherwise be wider than `width`.
pub fn Lettering.fit(self, at: Point, width: Int, words: Str) -> Html {
  require not words.is_empty()

  size = min(@size, 100 * width / (letter_width_percent * words.char_count()))
  Lettering { ..self, size }.write(at, words)
}

test "long lines shrink to fit, and short ones don't grow" {
  style = Lettering { size: 30, color: :ink }
  origin = Point { x: 0, y: 0 }
  expect style.fit(origin, 620, "a".repeat(50)).text().contains(`font-size="20"`)
  expect style.fit(origin, 620, "a").text().contains(`font-size="30"`)
}
