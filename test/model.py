"""What's true of a match, and what should be said of it, worked out from its sum and its hands alone."""
from functools import lru_cache

ROLES = {"escapist": "Escapist", "monitor": "Hall Monitor"}
OTHER = {"escapist": "monitor", "monitor": "escapist"}


def without(hand, card):
    return hand[: hand.index(card)] + hand[hand.index(card) + 1 :]


class Turn:
    """One turn, counted from 1. The dividend and the hands are as the player found them."""

    def __init__(self, number, divisor, dividend, hands, card):
        self.number, self.divisor, self.dividend, self.hands, self.card = number, divisor, dividend, hands, card
        self.role = "escapist" if number % 2 else "monitor"
        self.fatal = [digit for digit in range(10) if (10 * dividend + digit) % divisor == 0]

        # For each deadly card, the digits that would have finished him.
        self.catches = []
        for his in hands["escapist"] if self.role == "escapist" else []:
            replies = {reply for reply in hands["monitor"] if int(f"{dividend}{his}{reply}") % divisor == 0}
            if his in self.fatal:
                self.catches.append((his,))
            elif replies:
                self.catches.append((his, *replies))
        deadly = [catch[0] for catch in self.catches]
        self.traps = [his for his in deadly if his not in self.fatal]
        self.is_near_miss = bool(deadly) and card not in deadly
        self.dodged = len(deadly) if self.is_near_miss else 0

    def hands_after(self):
        return {**self.hands, self.role: without(self.hands[self.role], self.card)}

    def holder(self):
        (digit,) = self.fatal
        if digit in self.hands["escapist"]:
            return "They both hold it" if digit in self.hands["monitor"] else "The Escapist holds it"
        return "The Monitor holds it" if digit in self.hands["monitor"] else "Nobody holds it"


class Match:
    """The finished match that spells this dividend. Each digit has to come from the right hand."""

    def __init__(self, divisor, dividend, hands, players):
        self.divisor, self.dividend, self.hands, self.players = divisor, dividend, hands, players
        self.opening, self.hand_size = int(str(dividend)[:2]), len(hands["escapist"])
        self.quotient, self.remainder = divmod(dividend, divisor)
        self.turns = []
        for number, digit in enumerate(str(dividend)[2:], 1):
            self.turns.append(Turn(number, divisor, int(str(dividend)[: number + 1]), hands, int(digit)))
            hands = self.turns[-1].hands_after()
        assert self.remainder == 0 or hands == {"escapist": [], "monitor": []}
        self.near_misses = [turn for turn in self.turns if turn.is_near_miss]
        self.dodged = sum(turn.dodged for turn in self.turns)

    def caption(self, turn):
        partial = 10 * (turn.dividend % self.divisor) + turn.card
        times, left = divmod(partial, self.divisor)
        step = f"{partial} = {times} × {self.divisor} + {left}"
        lines = [f"The {ROLES[turn.role]} brings down the {turn.card}, and {step}."]
        if turn.is_near_miss:
            ways = [" then ".join(map(str, catch)) for catch in sorted(set(turn.catches))]
            lines.append(f"Near miss! He'd have been caught by {', or '.join(ways)}.")
        return lines

    def last_words(self):
        answer = f"{self.dividend} ÷ {self.divisor} = {self.quotient}"
        if self.remainder == 0:
            return [f"Caught! The sum comes out even, and {self.players['monitor']} wins.", f"{answer} exactly"]
        verdict = f"Escaped! He's out of the fire door, and {self.players['escapist']} wins."
        return [verdict, f"{answer} remainder {self.remainder}"]

    def end_of_report(self):
        return self.last_words()


class SingleMatch(Match):
    """A match with an inquest. `slips` has the digits that would have won, by the number of the turn."""

    def __init__(self, divisor, dividend, hands, players):
        super().__init__(divisor, dividend, hands, players)
        self.favorite = "escapist" if winning_digits(self.turns[0]) else "monitor"
        self.slips = {}
        for turn in self.turns:
            winning = winning_digits(turn)
            if winning and turn.card not in winning:
                self.slips[turn.number] = winning
        wins.cache_clear()

    def caption(self, turn):
        lines = super().caption(turn)
        if turn.number in self.slips:
            lines.append(f"Slip! {' or '.join(map(str, self.slips[turn.number]))} would have won.")
        return lines

    def findings(self):
        count = "1 slip" if len(self.slips) == 1 else f"{len(self.slips)} slips"
        decided = f"{count}. The match was decided at turn {max(self.slips)}." if self.slips else "Nobody slipped."
        return [f"With best play, the {ROLES[self.favorite]} wins this deal.", decided]

    def end_of_report(self):
        return [*self.last_words(), "", *self.findings()]


def winning_digits(turn):
    hand, other_hand = tuple(turn.hands[turn.role]), tuple(turn.hands[OTHER[turn.role]])
    left = turn.dividend % turn.divisor
    return [card for card in sorted(set(hand)) if wins(turn.divisor, left, turn.role, card, hand, other_hand)]


@lru_cache(None)
def wins(divisor, left, role, card, hand, other_hand):
    """Whether this card ends the match in its player's favor, or leaves the other side no winning card."""
    after = (10 * left + card) % divisor
    if after == 0 or not other_hand:
        return role == ("escapist" if after else "monitor")
    kept = without(hand, card)
    return not any(wins(divisor, after, OTHER[role], reply, other_hand, kept) for reply in other_hand)
