#!/usr/bin/env python3
"""Plays the example party from the printed pages alone, as its guests would, and compares what
happens with the report and with the day's commands. The built program is $PROGRAM."""
import math
import os
import random
import re
import subprocess
from concurrent.futures import ThreadPoolExecutor
from pathlib import Path

GAMES = 3000
CLAIMED_GAMES = 5
EXAMPLE = Path(__file__).resolve().parent.parent / "examples" / "block-party.txt"


def bingo(*arguments):
    command = [os.environ["PROGRAM"], *map(str, arguments)]
    return subprocess.run(command, capture_output=True, text=True)


def cells(markup):
    return [re.sub("<.*?>", "", cell) for cell in re.findall("<td.*?>(.*?)</td>", markup)]


def read_cards():
    """Returns each card's squares, and its number with its code, by its number."""
    page = Path("party/cards.html").read_text()
    found = re.findall(r"<div class='card'>(.*?)<p>Card (\d+)-([2-9A-HJKMNP-Z]{4})</p>", page)
    squares = {int(number): cells(card) for card, number, _ in found}
    return squares, {int(number): f"{number}-{code}" for _, number, code in found}


def read_rounds():
    """Returns each round's shapes, and the tie rate that the timetable gives for it."""
    page = Path("party/caller.html").read_text()
    timetable = cells(re.search("<table class='timetable'>.*?</table>", page)[0])
    rates = [float(cell.rstrip("%")) / 100 for cell in timetable[6::8]]
    drawings = [re.findall("<table.*?</table>", line) for line in page.split("\n") if "<h3>" in line]
    patterns = [
        [[square for square, cell in enumerate(cells(shape)) if cell] for shape in shapes]
        for shapes in drawings
    ]
    assert len(patterns) == len(rates) == 6
    return list(zip(patterns, rates))


def play(needs, calls):
    """Returns the number of calls up to the first bingo, and the cards that have it."""
    turn = {call: at + 1 for at, call in enumerate(calls)}
    times = {
        card: min(max(map(turn.get, shape)) for shape in shapes) for card, shapes in needs.items()
    }
    length = min(times.values())
    return length, [card for card, time in times.items() if time == length]


def check_claims(round_number, calls, length, winners):
    def check(card, count):
        claim = ["check", "party", "--round", round_number, *calls[:count], "--card"]
        by_code, by_number = bingo(*claim, ids[card]), bingo(*claim, card)
        assert (by_code.returncode, by_code.stdout) == (by_number.returncode, by_number.stdout)
        return by_code

    accepted = check(winners[0], length)
    assert accepted.returncode == 0, accepted
    assert [int(n) for n in re.findall(r"\d+", accepted.stdout.splitlines()[-1])] == winners[1:]
    assert check(winners[0], length - 1).returncode == 1
    assert check(winners[0], len(calls)).returncode == 0
    assert check(min(set(range(1, 201)) - set(winners)), length).returncode == 1


def draw_all(round_number):
    """Draws from four terminals at once until nothing is left, and returns the calls in order."""
    with ThreadPoolExecutor(4) as terminals:
        draws = list(terminals.map(lambda _: bingo("call", "party", "--round", round_number), range(77)))
    assert sorted(draw.returncode for draw in draws) == [0] * 75 + [2] * 2
    lines = bingo("calls", "party", "--round", round_number).stdout.splitlines(keepends=True)
    assert sorted(draw.stdout for draw in draws) == ["", ""] + sorted(lines)
    drawn = [re.fullmatch(rf"Call {n}: [BINGO](\d+)\n", line)[1] for n, line in enumerate(lines, 1)]
    assert sorted(map(int, drawn)) == list(range(1, 76))
    return drawn


def check_award(round_number, needs, drawn):
    shouted = rng.sample(sorted(needs), 150)
    ranks, expected = {}, []
    for card in sorted(shouted):
        call, _ = play({card: needs[card]}, drawn)
        marked = len(set(cards[card]) & {"FREE", *drawn[:call]})
        ranks[card] = (call, -marked)
        expected.append(f"Card {card} finished on call {call} with {marked} marked.")

    awarded = bingo("award", "party", "--round", round_number, *map(ids.get, shouted))
    *finishes, last = awarded.stdout.splitlines()
    assert awarded.returncode == 0 and finishes == expected, (drawn, awarded)
    winners = [card for card, rank in ranks.items() if rank == min(ranks.values())]
    assert [int(n) for n in re.findall(r"\d+", last)] == winners, (drawn, awarded)


planned = bingo("plan", EXAMPLE, "party", "--passes", 3, "--games", 20000)
assert planned.returncode == 0, planned
cards, ids = read_cards()
assert sorted(cards) == list(range(1, 201))
assert all(len(card) == len(set(card)) == 25 for card in cards.values())
assert len(set(map(tuple, cards.values()))) == 200

rng = random.Random(1)
calls = [str(number) for number in range(1, 76)]
for round_number, (shapes, reported) in enumerate(read_rounds(), 1):
    needs = {
        number: [[card[square] for square in shape if card[square] != "FREE"] for shape in shapes]
        for number, card in cards.items()
    }
    ties = 0
    for game in range(GAMES):
        rng.shuffle(calls)
        length, winners = play(needs, calls)
        ties += len(winners) > 1
        if game < CLAIMED_GAMES:
            check_claims(round_number, calls, length, winners)

    standard_error = math.sqrt(reported * (1 - reported) / GAMES)
    assert abs(ties / GAMES - reported) < 4 * standard_error, (round_number, ties, reported)

    # A rehearsal that's cleared leaves the folder as it was, and yet the draws differ.
    rehearsal = draw_all(round_number)
    Path(f"party/round-{round_number}.json").unlink()
    drawn = draw_all(round_number)
    assert drawn != rehearsal
    check_award(round_number, needs, drawn)
