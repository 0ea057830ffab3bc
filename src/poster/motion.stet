// Animation by SMIL, with times in milliseconds. Every animation lasts for the whole reel and then
// repeats, so they all stay in step. Each element's own attributes are those of the last frame, so
// a viewer that can't animate shows the finished sum. No style can switch an animation off, so the
// element has its last frame again as --still, and art/style.svg holds it there on paper.
import markup
import ./lettering { Point }

pub data Reel { length: Int }

pub type Transform =
  | translate(to: Point)
  | scale(factor: Int)
  | stretch(across: Int, down: Int)
  | rotate(degrees: Int)
  | rotate_about(degrees: Int, center: Point)

// How something is transformed at one moment. Between keys, it changes at a steady rate.
pub data Key { time: Int, transform: Transform }

pub fn place(time: Int, at: Point) -> Key { Key { time, transform: :translate(at) } }

pub fn shifted(to: Point, content: Html) -> Html {
  "<g transform='translate({to.x} {to.y})'>{content}</g>"
}

// This keeps its own time, apart from the reel.
pub fn trembling(content: Html) -> Html {
  shiver: Html = """
    <animateTransform attributeName="transform" type="rotate" values="0;-5;4;-3;5;0" dur="0.36s" repeatCount="indefinite"/>
    """
  "<g class='rocking'>{shiver}{content}</g>"
}

pub fn Reel.show_from(self, start: Int, content: Html) -> Html {
  @show_between(start, @length, content)
}

pub fn Reel.show_between(self, start: Int, end: Int, content: Html) -> Html {
  require 0 <= start < end <= @length

  var frames = List<Frame>()
  if start > 0 { frames.push(Frame { time: 0, value: "0" }) }
  frames.push(Frame { time: start, value: "1" })
  if end < @length { frames.push(Frame { time: end, value: "0" }) }
  last = frames[frames.size - 1].value
  animated_group(
    "opacity='{last}' class='switched' style='--still:{last}'",
    "animate attributeName='opacity' calcMode='discrete' {@timing(frames)}",
    content,
  )
}

// The content holds still before the first key and after the last.
pub fn Reel.animate(self, keys: [Key], content: Html) -> Html {
  require not keys.is_empty()

  // An animation has just one kind of transform.
  require keys.all(key => key.transform.kind() == keys[0].transform.kind())

  (first, last) = (keys[0].transform, keys[keys.size - 1].transform)
  var frames: List<Frame> = [Frame { time: 0, value: first.arguments() }]
  for key in keys {
    frames.push(Frame { time: key.time, value: key.transform.arguments() })
  }

  frames.push(Frame { time: @length, value: last.arguments() })
  animated_group(
    "transform='{last.kind()}({last.arguments()})' class='moved' style='--still:{last.css()}'",
    "animateTransform attributeName='transform' type='{last.kind()}' {@timing(frames)}",
    content,
  )
}

// SVG's name for it.
table Transform.kind(self) -> Str {
  :translate(_)                     => "translate"
  :scale(_) or :stretch(_, _)       => "scale"
  :rotate(_) or :rotate_about(_, _) => "rotate"
}

fn Transform.arguments(self) -> Text {
  match self {
    :translate(to) => "{to.x} {to.y}"
    :scale(factor) => "{factor}"
    :stretch(across, down) => "{across} {down}"
    :rotate(degrees) => "{degrees}"
    :rotate_about(degrees, center) => "{degrees} {center.x} {center.y}"
  }
}

// CSS needs units, and only rotates about the origin.
fn Transform.css(self) -> Text {
  match self {
    :translate(to) => "translate({to.x}px,{to.y}px)"
    :scale(factor) => "scale({factor})"
    :stretch(across, down) => "scale({across},{down})"
    :rotate(degrees) => "rotate({degrees}deg)"
    :rotate_about(degrees, Point { x, y }) =>
      "translate({x}px,{y}px) rotate({degrees}deg) translate({-x}px,{-y}px)"
  }
}

// An attribute's value at one moment, as SVG writes it.
data Frame { time: Int, value: Text }

// The attributes that play these frames over the whole reel.
fn Reel.timing(self, frames: [Frame]) -> Text {
  // A browser silently ignores an animation whose times are out of order.
  require frames.map(frame => frame.time).is_sorted()

  values = frames.map(frame => frame.value).join(";")
  times = frames.map(frame => (F64(frame.time) / F64(@length)).to_fixed(5)).join(";")
  "values='{values}' keyTimes='{times}' dur='{@length}ms' repeatCount='indefinite'"
}

// An Html won't take text in a `style` or in an animation's `values`, so these two tags aren't
// escaped. Only numbers and this module's own words may go into `attributes` and `animation`.
fn animated_group(attributes: Str, animation: Str, content: Html) -> Html {
  markup.any_html("<g {attributes}><{animation}/>{content.text()}</g>")
}
