// Animation by SMIL, with times in milliseconds. Every animation lasts for the whole reel and then
// repeats, so they all stay in step. Each element's own attributes are those of the last frame, so
// a viewer that can't animate shows the finished sum. No style can switch an animation off, so the
// element has its last frame again as --still, and art/style.svg holds it there on paper.
import markup
import ./lettering { Point }

pub data Reel { length: Int }

// The cases are SVG's names for them.
pub type Transform = translate | scale | rotate

// A transform's arguments at one moment. Between keys, they change at a steady rate.
pub data Key { time: Int, values: List<Int> }

pub fn place(time: Int, at: Point) -> Key { Key { time, values: [at.x, at.y] } }

pub fn shifted(to: Point, content: Html) -> Html {
  "<g transform='translate({to.x} {to.y})'>{content}</g>"
}

// This keeps its own time, apart from the reel.
pub fn trembling(content: Html) -> Html {
  shiver: Html = """
    <animateTransform attributeName="transform" type="rotate" values="0;-5;4;-3;5;0" dur="0.36s" repeatCount="indefinite"/>
    """
  "<g class='rocking'>{shiver}{content}</g>"
}

pub fn Reel.show_from(self, start: Int, content: Html) -> Html {
  @show_between(start, @length, content)
}

pub fn Reel.show_between(self, start: Int, end: Int, content: Html) -> Html {
  require 0 <= start < end <= @length

  var keys = List<Key>()
  if start > 0 { keys.push(Key { time: 0, values: [0] }) }
  keys.push(Key { time: start, values: [1] })
  if end < @length { keys.push(Key { time: end, values: [0] }) }
  last = keys[keys.size - 1].values[0]
  "<g opacity='{last}' class='switched' style='--still:{last}'>{@animation(none, keys)}{content}</g>"
}

// The content holds still before the first key and after the last.
pub fn Reel.animate(self, transform: Transform, keys: [Key], content: Html) -> Html {
  require not keys.is_empty()

  last = keys[keys.size - 1]
  var all: List<Key> = [Key { ..keys[0], time: 0 }]
  all.extend(keys)
  all.push(Key { ..last, time: @length })
  last.resting(transform, "{@animation(transform, all)}{content}")
}

fn Key.text(self) -> Text { @values.map(value => "{value}").join(" ") }

// A group with this transform, both as SVG writes it and as CSS does.
fn Key.resting(self, transform: Transform, content: Html) -> Html {
  svg = "{transform.name}({@text()})"
  match (transform, @values) {
    (:translate, [x, y]) =>
      "<g transform='{svg}' class='moved' style='--still:translate({x}px,{y}px)'>{content}</g>"
    (:scale, [factor]) =>
      "<g transform='{svg}' class='moved' style='--still:scale({factor})'>{content}</g>"
    (:scale, [across, down]) =>
      "<g transform='{svg}' class='moved' style='--still:scale({across},{down})'>{content}</g>"
    (:rotate, [degrees]) =>
      "<g transform='{svg}' class='moved' style='--still:rotate({degrees}deg)'>{content}</g>"
    (:rotate, [degrees, x, y]) => "<g transform='{svg}' class='moved' style='--still:translate({x}px,{y}px) rotate({degrees}deg) translate({-x}px,{-y}px)'>{content}</g>"
    else => panic("a key has the wrong number of values for its transform")
  }
}

// Animates a transform, or switches the opacity if there's none. An Html won't take data in an
// animation's `values`, so this builds the tag as text. Only numbers and a case's name go into it.
fn Reel.animation(self, transform: Transform?, keys: [Key]) -> Html {
  // A browser silently ignores an animation whose times are out of order.
  require keys.map(key => key.time).is_sorted()

  tag = match transform {
    some(kind) => "animateTransform attributeName='transform' type='{kind.name}'"
    none => "animate attributeName='opacity' calcMode='discrete'"
  }

  values = keys.map(key => key.text()).join(";")
  times = keys.map(key => (F64(key.time) / F64(@length)).to_fixed(5)).join(";")
  markup.any_html(
    "<{tag} values='{values}' keyTimes='{times}' dur='{@length}ms' repeatCount='indefinite'/>"
  )
}
