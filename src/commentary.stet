// What the ringmaster says about a match. The report and the poster use the same words.
import ./chase { Chase }
import ./danger { Turn, pounce }
import ./division { Digit }
import ./inquest { Inquest, Slip }
import ./matches { BadMove, Match }
import ./players { Player }

// Who holds the fatal digit.
pub fn holder(game: Chase, fatal: Digit) -> Str {
  match (game.escapist.has(fatal), game.monitor.has(fatal)) {
    (true, true) => "They both hold it"
    (true, false) => "The Escapist holds it"
    (false, true) => "The Monitor holds it"
    (false, false) => "Nobody holds it"
  }
}

pub fn threat(game: Chase) -> Text {
  fatal = game.sum.fatal_digit() else return "No digit is fatal."
  "The {fatal} is fatal. {holder(game, fatal)}."
}

pub fn choice(turn: Turn) -> Text {
  sum = turn.after().sum
  step = sum.steps[sum.steps.size - 1]
  "The {turn.before.mover().title} brings down the {turn.card}, and "
    + "{step.partial} = {step.times} × {sum.divisor} + {step.remainder}."
}

// Spells out each way that he could have been caught, so that a reader can check it.
pub fn near_miss(turn: Turn) -> Text? {
  if not turn.is_near_miss() { return none }
  ways = Set.of(turn.deadly_cards()).keys().map(card => way_to_lose(turn.before, card))
  "Near miss! He'd have been caught by {ways.join(", or ")}."
}

fn way_to_lose(game: Chase, card: Digit) -> Text {
  next = game.after(card)
  if next.winner() is not none { return "{card}" }
  reply = pounce(next) else panic("a deadly card that isn't fatal sets up the Monitor")
  "{card} then {reply}"
}

pub fn slip(slip: Slip) -> Text {
  "Slip! {slip.winning_digits.map(digit => "{digit}").join(" or ")} would have won."
}

pub fn cards(hand: [Digit]) -> Text { hand.map(card => "{card}").join(" ") }

// What a pupil needs to know to carry on with an unfinished match.
pub fn prompt(played: Match) -> Text {
  game = played.end
  "{played.player(game.mover()).title()} to play, from {cards(game.choices())}. {threat(game)}"
}

pub fn objection(move: BadMove) -> Text {
  match move {
    :not_held(turn, pupil, card, hand) =>
      "at turn {turn}, {pupil} can't bring down the {card} from a hand of {cards(hand)}"
    :left_over(last_turn, moves) =>
      "the match ended at turn {last_turn}, with {cards(moves)} left over in --moves"
  }
}

pub fn tightness(played: Match) -> Text {
  tight = played.tightness()
  misses = tight.near_misses.with_noun("near miss", "near misses")
  "{misses}, {tight.cards_dodged.with_noun("deadly card", "deadly cards")} dodged"
}

pub fn answer(played: Match) -> Text {
  sum = played.end.sum
  rest = if sum.remainder == 0 { "exactly" } else { "remainder {sum.remainder}" }
  "{sum.dividend} ÷ {sum.divisor} = {sum.quotient} {rest}"
}

// The winner is kept apart from the words on either side, since the poster makes room for a name.
pub data Verdict { before: Text, winner: Player, after: Text }

Verdict is Shown {
  fn text(self) -> Text { "{@before}{@winner.title()}{@after}" }
}

pub fn verdict(played: Match) -> Verdict {
  role = played.winner else panic("only a finished match has a verdict")
  before = match role {
    :escapist => "Escaped! He's out of the fire door, and "
    :monitor => "Caught! The sum comes out even, and "
  }

  Verdict { before, winner: played.player(role), after: " wins." }
}

pub fn best_play(inquest: Inquest) -> Text {
  "With best play, the {inquest.favorite.title} wins this deal."
}

pub fn turning_point(inquest: Inquest) -> Text {
  last = inquest.slips.last() else return "Nobody slipped."
  "{inquest.slips.size.with_noun("slip", "slips")}. The match was decided at turn {last.turn}."
}
