// Lines of text for the poster.
import markup
import unicode
import ../players { Player }

// The cases are the names of classes in art/style.svg.
pub type Color = ink | red | cream | gold | blue | chalk | spent

// The cases are the values of SVG's text-anchor.
pub type Anchor = start | middle | end

pub data Point { x: Int, y: Int }

// An SVG can't measure its own text, so this is a generous guess for the widest font in the style.
const letter_width_percent = 62

pub data Lettering { size: Int, color: Color, anchor: Anchor = :middle, is_aside: Bool = false }

// `at` is on the baseline.
pub fn Lettering.write(self, at: Point, words: Str) -> Html {
  classes = if @is_aside { "{@color.name} aside" } else { "{@color.name}" }

  // A viewer drops leading and repeated spaces unless it's told not to, and a name may have them.
  spacing: Literal? = if words.starts_with(" ") or words.contains("  ") { "preserve" } else { none }
  """
    <text x="{at.x}" y="{at.y}" font-size="{@size}" text-anchor="{@anchor.name}" class="{classes}" xml:space="{spacing}">{words}</text>
    """
}

// Like `write`, but in smaller letters if the words would otherwise be wider than `width`.
pub fn Lettering.fit(self, at: Point, width: Int, words: Str) -> Html {
  @fit_spans(at, width, [:ordinary(words)])
}

// Like `fit`, for a line that may have a name in it.
pub fn Lettering.fit_spans(self, at: Point, width: Int, spans: [Span]) -> Html {
  require spans.any(span => not span.words().is_empty())

  size = min(@size, 100 * width / spans.sum(span => span.width_percent()))
  Lettering { ..self, size }.write(at, spans.map(span => span.words()).join(""))
}

// Part of a line. A wide one gets room for each of its characters to be the widest of its kind.
pub type Span = ordinary(Str) | wide(Str)

// A pupil's name may be all wide letters.
pub fn Span.of_player(player: Player) -> Span {
  match player {
    :act(act) => :ordinary(act.title)
    :pupil(name) => :wide(name)
  }
}

fn Span.words(self) -> Str {
  match self {
    :ordinary(words) | :wide(words) => words
  }
}

// The room that it gets, as a percentage of the letters' size.
fn Span.width_percent(self) -> Int {
  match self {
    :ordinary(words) => letter_width_percent * words.char_count()
    :wide(words) => words.char_list().sum(char => widest_percent(char))
  }
}

// How wide a character of its kind can be, going by DejaVu Serif Bold.
fn widest_percent(char: Char) -> Int {
  match char {
    ' ' | '0'..='9' | 'a'..='l' | 'n'..='v' | 'x'..='z' => 75
    '!'..='\u{17f}' => 120  // The rest of the Latin alphabets.
    else => if unicode.char_width(char) == 0 { letter_width_percent } else { 140 }
  }
}

test "long lines shrink to fit, and short ones don't grow" {
  style = Lettering { size: 30, color: :ink }
  origin = Point { x: 0, y: 0 }
  expect style.fit(origin, 620, "a".repeat(50)).text().contains(`font-size="20"`)
  expect style.fit(origin, 620, "a").text().contains(`font-size="30"`)
}

test "a name has room for wide letters, and keeps its spaces" {
  style = Lettering { size: 30, color: :ink }
  origin = Point { x: 0, y: 0 }
  (name, size) = each(("nnnnnnnnnn", 24), ("WWWWWWWWWW", 15), ("ЖЖЖЖЖЖЖЖЖЖ", 12))
  expect style.fit_spans(origin, 180, [Span.of_player(:pupil(name))])
    .text()
    .contains("font-size=\"{size}\"")
  expect style.write(origin, each(" a", "a  b")).text().contains(`xml:space="preserve"`)
  expect not style.write(origin, "a b").text().contains("xml:space")
}

test "the spans of a line share its width" {
  style = Lettering { size: 30, color: :ink }
  line =
    style.fit_spans(Point { x: 0, y: 0 }, 182, [:wide("WWWWW"), :ordinary(" WWWW")]).into_text()
  expect line.contains(`font-size="20"`) and line.ends_with(">WWWWW WWWW</text>")
}
