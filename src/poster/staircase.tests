import ../deals

test "the Monitor's elbow is clear of the third card of a six-card match" {
  stairs = Staircase(matches.play(deals.deal(1, 0, 6), :daredevil, :madame))
  elbow = stairs.perch_behind(2).x - 31  // See art/monitor.svg.
  expect elbow > stairs.place_in_dividend(3).x + stairs.digit_size() * 35 / 100
}
