test "the hands are sorted, and may have any repeats" {
  expect deal("50/13", "9141/0000")
    == Deal { divisor: 13, opening: 50, escapist: [1, 1, 4, 9], monitor: [0, 0, 0, 0] }
}

test "just the sums that the rules allow are accepted" {
  for opening in 0..=110 {
    for divisor in 0..=110 {
      sum = "{opening}/{divisor}"
      if 11 <= divisor <= 98 and divisor < opening <= 99 and opening % divisor != 0 {
        dealt = deal(sum, "123/456")
        expect dealt.opening == opening and dealt.divisor == divisor
      } else {
        expect deal(sum, "123/456") fails _
      }
    }
  }
}

test "a refused sum says what's wrong" {
  expect deal(
    each("", "50", "50/", "50/13/1", "+50/13", "050/13", "50 /13", "5/13"),
    "123/456",
  ) fails :sum_form
  expect deal(each("55/10", "99/99", "50/00"), "123/456") fails :divisor_range
  expect deal(each("13/13", "12/13", "05/13"), "123/456") fails :opening_too_small
  expect deal("52/13", "123/456") fails :exact_opening
}

test "each hand has 3 to 8 digits, and as many as the other" {
  expect deal("50/13", "12345678/87654321").monitor == [1, 2, 3, 4, 5, 6, 7, 8]
  expect deal("50/13", each("/", "12/34", "123456789/123456789")) fails :hand_size
  expect deal("50/13", each("123/4567", "1234/567", "123/")) fails :uneven_hands
  expect deal(
    "50/13",
    each("", "123456", "123/456/789", "12x/456", "1 3/456", "１２３/456"),
  ) fails :cards_form
}

test "moves keep their order, and may be empty" {
  expect moves("0907") == [0, 9, 0, 7] and moves("") == []
  expect moves(each("4 7", "4,7", "-4", "four", "٤")) fails :moves_form
}

test "an act's name is that act, in capitals or not" {
  act = each(Act.all)
  expect player(act.name) == :act(act) and player(act.name.upper_ascii()) == :act(act)
}

table Space   | char: Char {
  plain       | ' '
  no_break    | '\u{a0}'
  thin        | '\u{2009}'
  ideographic | '\u{3000}'
}

// One of an act's names, as somebody might type it.
data Spelling {
  act: Act,
  is_billed: Bool,
  capitals: [Bool; 32],
  before: List<Space>,
  after: List<Space>,
}

fn Spelling.text(self) -> Text {
  var typed = ""
  for space in @before { typed.push_char(space.char) }
  for at, char in (if @is_billed { @act.title } else { @act.name }).char_list() {
    typed.push_char(if @capitals[at] { unicode.upper_char(char) } else { unicode.lower_char(char) })
  }

  for space in @after { typed.push_char(space.char) }
  typed
}

test "either name of an act is that act, in any capitals and between any spaces" (
  spelling: Spelling,
) {
  expect player(spelling.text()) == :act(spelling.act)
}

test "one letter more or less makes a pupil, as typed" {
  act = each(Act.all)
  name = each(act.name, act.title)
  for at in 0..name.size {
    for typed in ["{name[..at]}{name[at + 1..]}", "{name[..at]}x{name[at..]}", " {name}s"] {
      expect player(typed) == :pupil(typed)
    }
  }
}

test "anything else is a pupil, as typed" {
  name = each("x", "Tom & Zoë", "The  Coward", "The Madame", " a  b ", "-7", "👩‍🏫")
  expect player(name) == :pupil(name)
}

test "a name has up to 24 characters, as a reader counts them" {
  letter = each("W", "ë", "e\u{308}", "李")
  expect player(letter.repeat(24)) is :pupil(_)
  expect player(letter.repeat(25)) fails :long_name
}

test "a name has to be one that can be shown" {
  expect player(each("", "   ", "\u{a0}\u{3000}")) fails :blank_name
  odd = each(
    "\t",
    "\n",
    "\u{1b}",
    "\u{7f}",
    "\u{85}",
    "\u{2028}",
    "\u{202e}",
    "\u{200f}",
    "\u{ffff}",
  )
  expect player(each("A{odd}da", "madame{odd}")) fails :unprintable_name
}

// Whether Unicode's category says that this character takes no room, or leaves its room empty.
fn shows_nothing_alone(char: Char) -> Bool {
  unicode.category(char) is :space_separator | :format | :nonspacing_mark | :enclosing_mark
}

test "no space, format character or bare accent is a name, and each may be part of one" {
  for code in 0..=0x10ffff {
    char = Char.of(u32(code)) else continue
    if not shows_nothing_alone(char) or is_unprintable(char) { continue }
    expect player("{char}") fails :blank_name
    expect player(" {char}\u{200b}{char}\u{3000}") fails :blank_name
    expect player("{char}A{char}") == :pupil("{char}A{char}")
  }
}

test "any other character is a name, apart from the pieces that fill out a Korean syllable" {
  for code in 0..=0x10ffff {
    char = Char.of(u32(code)) else continue
    if not unicode.is_printable(char) or shows_nothing_alone(char) { continue }
    if char is '\u{115f}'..='\u{11ff}' | '\u{d7b0}'..='\u{d7ff}' | '\u{3164}' | '\u{ffa0}' {
      expect player("{char}") fails :blank_name
    } else {
      expect player("{char}") == :pupil("{char}")
    }
  }
}

test "characters of no width are refused however many there are, and kept among visible ones" {
  expect player(
    each("\u{200b}", "\u{200d}", "\u{2060}", "\u{feff}").repeat(each(1, 30))
  ) fails :blank_name
  name = each("علی\u{200c}رضا", "👩\u{200d}🏫", "❤\u{fe0f}", "\u{feff}Al", "madame\u{200b}")
  expect player(name) == :pupil(name)
}
