test "the hands are sorted, and may have any repeats" {
  expect deal("50/13", "9141/0000")
    == Deal { divisor: 13, opening: 50, escapist: [1, 1, 4, 9], monitor: [0, 0, 0, 0] }
}

test "just the sums that the rules allow are accepted" {
  for opening in 0..=110 {
    for divisor in 0..=110 {
      sum = "{opening}/{divisor}"
      if 11 <= divisor <= 98 and divisor < opening <= 99 and opening % divisor != 0 {
        dealt = deal(sum, "123/456")
        expect dealt.opening == opening and dealt.divisor == divisor
      } else {
        expect deal(sum, "123/456") fails _
      }
    }
  }
}

test "a refused sum says what's wrong" {
  expect deal(
    each("", "50", "50/", "50/13/1", "+50/13", "050/13", "50 /13", "5/13"),
    "123/456",
  ) fails :sum_form
  expect deal(each("55/10", "99/99", "50/00"), "123/456") fails :divisor_range
  expect deal(each("13/13", "12/13", "05/13"), "123/456") fails :opening_too_small
  expect deal("52/13", "123/456") fails :exact_opening
}

test "each hand has 3 to 8 digits, and as many as the other" {
  expect deal("50/13", "12345678/87654321").monitor == [1, 2, 3, 4, 5, 6, 7, 8]
  expect deal("50/13", each("/", "12/34", "123456789/123456789")) fails :hand_size
  expect deal("50/13", each("123/4567", "1234/567", "123/")) fails :uneven_hands
  expect deal(
    "50/13",
    each("", "123456", "123/456/789", "12x/456", "1 3/456", "１２３/456"),
  ) fails :cards_form
}

test "moves keep their order, and may be empty" {
  expect moves("0907") == [0, 9, 0, 7] and moves("") == []
  expect moves(each("4 7", "4,7", "-4", "four", "٤")) fails :moves_form
}

test "an act's name is that act, in capitals or not" {
  act = each(Act.all)
  expect player(act.name) == :act(act) and player(act.name.upper_ascii()) == :act(act)
}

test "anything else is a pupil, as typed" {
  name = each("x", "Tom & Zoë", "The Coward", "madame ", " a  b ", "-7", "👩‍🏫")
  expect player(name) == :pupil(name)
}

test "a name has up to 24 characters, as a reader counts them" {
  letter = each("W", "ë", "e\u{308}", "李")
  expect player(letter.repeat(24)) is :pupil(_)
  expect player(letter.repeat(25)) fails :long_name
}

test "a name has to be one that can be shown" {
  expect player(each("", "   ", "\u{a0}\u{3000}")) fails :blank_name
  odd = each(
    "\t",
    "\n",
    "\u{1b}",
    "\u{7f}",
    "\u{85}",
    "\u{2028}",
    "\u{202e}",
    "\u{200f}",
    "\u{ffff}",
  )
  expect player("A{odd}da") fails :unprintable_name
}
