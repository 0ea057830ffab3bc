const reel = Reel { length: 4000 }

test "what's gone by the end is hidden when nothing animates" {
  passing = reel.show_between(1000, 2000, "").into_text()
  expect passing.starts_with("<g opacity='0' class='switched' style='--still:0'>")
  expect passing.contains("values='0;1;0' keyTimes='0.00000;0.25000;0.50000' dur='4000ms'")
  expect reel.show_from(1000, "")
    .text()
    .starts_with("<g opacity='1' class='switched' style='--still:1'>")
}

test "a move spans the whole reel, and rests where it ends" {
  keys = [place(1000, Point { x: 1, y: 2 }), place(3000, Point { x: 3, y: -4 })]
  moved = reel.animate(keys, "").into_text()
  expect moved.starts_with(
    "<g transform='translate(3 -4)' class='moved' style='--still:translate(3px,-4px)'>"
  )
  expect moved.contains("values='1 2;1 2;3 -4;3 -4' keyTimes='0.00000;0.25000;0.75000;1.00000'")
}

test "each transform rests in the same place in SVG and in CSS" {
  (transform, svg, css) = each(
    (Transform.scale(2), "scale(2)", "scale(2)"),
    (Transform.stretch(0, 1), "scale(0 1)", "scale(0,1)"),
    (Transform.rotate(-5), "rotate(-5)", "rotate(-5deg)"),
    (
      Transform.rotate_about(360, Point { x: 3, y: -40 }),
      "rotate(360 3 -40)",
      "translate(3px,-40px) rotate(360deg) translate(-3px,40px)",
    ),
  )
  expect reel.animate([Key { time: 1000, transform }], "")
    .text()
    .starts_with("<g transform='{svg}' class='moved' style='--still:{css}'>")
}
