#!/usr/bin/env python3
"""Runs a million blocks through both commands, and checks them against sums worked out here."""
import csv
import os
import random
import subprocess
import xml.etree.ElementTree as xml
from collections import Counter, defaultdict
from fractions import Fraction

DEMAND = 40_000_000  # Sur has about 19 million tonnes, and the other phases have more than this.
SVG = "{http://www.w3.org/2000/svg}"

# The kilograms of rock in each phase at each grade, in thousandths of a percent.
rock = defaultdict(Counter)
draw = random.Random(1)
with open("blocks.csv", "w", encoding="utf-8") as table:
    table.write("volume,density,grade,phase\n")
    for _ in range(1_000_000):
        phase = draw.choices(["Norte", "Cañón <2> & 3", "Sur"], [6, 3, 1])[0]
        volume, density = draw.choice([125, 62, 31]), draw.randint(2400, 2900)
        grade = min(int(draw.lognormvariate(6.1, 0.6)), 100_000)
        table.write(f"{volume},{density / 1000},{grade / 1000},{phase}\n")
        for name in phase, "All phases":
            rock[name][grade] += volume * density


def run(*arguments):
    command = [os.environ["PROGRAM"], *arguments]
    return subprocess.run(command, check=True, stdout=subprocess.PIPE, encoding="utf-8").stdout


def ore(phase, cutoff):
    return {grade: kilograms for grade, kilograms in rock[phase].items() if grade >= cutoff}


def tonnes(phase, cutoff):
    return sum(ore(phase, cutoff).values()) // 1000


rows = list(csv.DictReader(run("sweep", "blocks.csv").splitlines()))
assert {row["phase"] for row in rows if row["ore_t"] == "0"} == set(rock)
for row in rows:
    phase, cutoff = row["phase"], int(Fraction(row["cutoff_pct"]) * 1000)
    kept = ore(phase, cutoff)
    metal = sum(grade * kilograms for grade, kilograms in kept.items())
    assert int(row["ore_t"]) == tonnes(phase, cutoff), row
    assert int(row["ore_t"]) + int(row["waste_t"]) == int(row["total_t"]) == tonnes(phase, 0), row
    assert Fraction(row["copper_t"]) * 10**6 == metal // 100, row
    if kept:
        assert Fraction(row["average_grade_pct"]) * 10**6 == metal * 1000 // sum(kept.values()), row
    else:
        assert row["average_grade_pct"] == "", row

chart = run("chart", "blocks.csv", "--mill", str(DEMAND))
assert len(chart) < 500_000
cards = {
    card.find(f"{SVG}text/{SVG}title").text: card
    for card in xml.fromstring(chart)
    if card.find(f"{SVG}rect[@class='card']") is not None
}
assert set(cards) == set(rock)


def label(phase, kind):
    return cards[phase].findtext(f"{SVG}g[@class='{kind}']/{SVG}text")


for phase in "Norte", "Cañón <2> & 3":
    cutoff = Fraction(label(phase, "cutoff").removeprefix("Cutoff ").removesuffix("%")) * 1000
    assert cutoff in rock[phase] and tonnes(phase, cutoff) >= DEMAND > tonnes(phase, cutoff + 1)
    assert label(phase, "short") is None

assert label("Sur", "short") == f"Shortfall {DEMAND - tonnes('Sur', 0):,} t"
assert label("Sur", "cutoff") is None
