#!/usr/bin/env python3
"""Plans small parties at the default effort, with the built program, $PROGRAM. Averaged over the
rounds, their cards may tie at most half a point more than untuned ones."""
import os
import random
import re
import subprocess
from pathlib import Path


def party(players, grid, numbers, prizes, patterns):
    lines = [f"players: {players}", "minutes: 60", f"grid: {grid}", f"numbers: {numbers}"]
    return "\n".join(lines + ["prize: Pie"] * prizes + [f"pattern: {name}" for name in patterns])


cases = [(party(6, "3x3", 14, 1, ["diagonal"]), seed) for seed in range(1, 31)]
cases.append((party(12, "3x3", 20, 1, ["diagonal"]), 1))

# Tuning is likeliest to go wrong with few cards and short patterns.
SHORT_PATTERNS = ["diagonal", "row", "column", "line", "four corners"]
rng = random.Random(1)
for seed in range(30):
    grid = rng.choice(["2x2", "3x3"])
    patterns = rng.sample(SHORT_PATTERNS, rng.randint(1, 2))
    cases.append((party(rng.randint(4, 14), grid, rng.randint(9, 24), rng.randint(1, 3), patterns), seed))

worse = []
for number, (text, seed) in enumerate(cases):
    Path("party.txt").write_text(text)
    command = [os.environ["PROGRAM"], "plan", "party.txt", f"party-{number}", "--seed", str(seed)]
    report = subprocess.run(command, capture_output=True, text=True, check=True).stdout
    rates = re.findall(r"([\d.]+)% [a-z ]+([\d.]+)%$", report, re.MULTILINE)
    assert len(rates) == text.count("prize:"), report
    if sum(float(saved) - float(untuned) for saved, untuned in rates) > 0.5 * len(rates):
        worse.append(f"{text}\n--seed {seed}\n{report}")

assert not worse, f"{len(worse)} of {len(cases)} parties got worse:\n" + "\n".join(worse)
