// Reads a single match as the teacher typed it.
import unicode
import ./acts { Act }
import ./deals { Deal, HandSize }
import ./division { Digit }
import ./players { Player }

const longest_name = 24

pub table Mistake   | message: LogLine {
  sum_form          | "--sum has to be a two-digit opening and a divisor from 11 to 98, such as 50/13"
  divisor_range     | "--sum needs a divisor from 11 to 98"
  opening_too_small | "--sum needs an opening that's larger than the divisor"
  exact_opening     | "--sum needs an opening that isn't a multiple of the divisor"
  cards_form        | "--cards has to be two hands of digits, such as 1479/0358"
  uneven_hands      | "--cards needs equally many digits in each hand"
  hand_size         | "--cards needs 3 to 8 digits in each hand"
  moves_form        | "--moves has to be digits with nothing between them, such as 497"
  blank_name        | "a pupil's name can't be empty or all spaces, or just characters of no width"
  long_name         | "a pupil's name can't be longer than 24 characters"
  unprintable_name  | "a pupil's name can't have control characters, or others that can't be shown"
}

pub fn deal(sum: Str, cards: Str) -> Deal {
  claim if succeeds {
    11 <= result.divisor <= 98 and result.opening > result.divisor
  }

  claim if succeeds { 3 <= result.escapist.size <= 8 }

  (top, bottom) = either_side(sum) else fail Mistake.sum_form
  if top.size != 2 or bottom.size != 2 { fail Mistake.sum_form }
  (opening, divisor) = (10 * top[0] + top[1], 10 * bottom[0] + bottom[1])
  if not (11 <= divisor <= 98) { fail Mistake.divisor_range }
  if opening <= divisor { fail Mistake.opening_too_small }
  if opening % divisor == 0 { fail Mistake.exact_opening }

  (escapist, monitor) = either_side(cards) else fail Mistake.cards_form
  if escapist.size != monitor.size { fail Mistake.uneven_hands }
  if HandSize.of(escapist.size) is none { fail Mistake.hand_size }
  Deal { divisor, opening, escapist: escapist.sorted(), monitor: monitor.sorted() }
}

pub fn moves(typed: Str) -> List<Digit> { digits(typed) else fail Mistake.moves_form }

pub fn player(name: Str) -> Player {
  if name.char_list().any(char => is_unprintable(char)) { fail Mistake.unprintable_name }
  if act_called(unicode.trim(name)) is some(act) { return :act(act) }
  if name.char_list().all(char => is_blank(char)) { fail Mistake.blank_name }
  if unicode.grapheme_count(name) > longest_name { fail Mistake.long_name }
  :pupil(name)
}

fn act_called(name: Str) -> Act? {
  Act.all.first_where(
    act => name.equals_no_case_ascii(act.name) or name.equals_no_case_ascii(act.title)
  )
}

// A soft hyphen or a Korean filler has a width in a terminal, but a poster draws nothing for it.
fn is_blank(char: Char) -> Bool {
  char.is_space() or unicode.char_width(char) == 0 or unicode.is_default_ignorable(char)
}

// An SVG file can't hold U+FFFE or U+FFFF.
fn is_unprintable(char: Char) -> Bool {
  char.is_unsafe_to_print() or char is '\u{fffe}' | '\u{ffff}'
}

// The digits on each side of a slash.
fn either_side(typed: Str) -> (List<Digit>, List<Digit>)? {
  (before, after) = typed.cut('/')
  (try digits(before), try digits(try after))
}

fn digits(typed: Str) -> List<Digit>? {
  if not typed.bytes.all(byte => byte.is_digit()) { return none }
  typed.bytes.map(byte => Digit(byte - '0'))
}
