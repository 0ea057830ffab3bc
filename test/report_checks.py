"""Reads and checks the report that the program prints."""
import re

from model import ROLES


def read_the_cast(printed):
    """Each side's act and the hand that it was dealt."""
    acts, hands = {}, {}
    for role, title in ROLES.items():
        acts[role], hand = re.search(rf"^{title} +(\D+?) +(\d.*)$", printed, re.MULTILINE).groups()
        hands[role] = list(map(int, hand.split()))
    assert acts["escapist"] != acts["monitor"]
    return acts, hands


def check_the_printed_commentary(printed, match):
    assert re.search(rf"MATCH: {len(match.near_misses)} near miss(es)?, {match.dodged} deadly cards? dodged\n", printed)
    lines = [""]
    for turn in match.turns:
        threat = f"The {turn.fatal[0]} is fatal. {turn.holder()}." if turn.fatal else "No digit is fatal."
        lines.append(f"{turn.number:2}. {threat} " + "\n    ".join(match.caption(turn)))
    assert printed.endswith("\n".join([*lines, "", *match.end_of_report(), ""]))
