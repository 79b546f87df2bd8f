#!/usr/bin/env python3
"""Runs a million blocks through each command, and checks them against sums worked out here."""
import csv
import math
import os
import random
import subprocess
import xml.etree.ElementTree as xml
from collections import Counter, defaultdict
from fractions import Fraction

DEMAND = 40_000_000  # Sur has about 19 million tonnes, and the other phases have more than this.
SVG = "{http://www.w3.org/2000/svg}"

# The kilograms of rock in each phase at each grade, in thousandths of a percent.
rock = defaultdict(Counter)
draw = random.Random(1)
with open("blocks.csv", "w", encoding="utf-8") as table:
    table.write("volume,density,grade,phase\n")
    for _ in range(1_000_000):
        phase = draw.choices(["Norte", "Cañón <2> & 3", "Sur"], [6, 3, 1])[0]
        volume, density = draw.choice([125, 62, 31]), draw.randint(2400, 2900)
        grade = min(int(draw.lognormvariate(6.1, 0.6)), 100_000)
        table.write(f"{volume},{density / 1000},{grade / 1000},{phase}\n")
        for name in phase, "All phases":
            rock[name][grade] += volume * density


def run(*arguments):
    command = [os.environ["PROGRAM"], *arguments]
    return subprocess.run(command, check=True, stdout=subprocess.PIPE, encoding="utf-8").stdout


def ore(phase, cutoff):
    return {grade: kilograms for grade, kilograms in rock[phase].items() if grade >= cutoff}


def tonnes(phase, cutoff):
    return sum(ore(phase, cutoff).values()) // 1000


rows = list(csv.DictReader(run("sweep", "blocks.csv").splitlines()))
assert {row["phase"] for row in rows if row["ore_t"] == "0"} == set(rock)
for row in rows:
    phase, cutoff = row["phase"], int(Fraction(row["cutoff_pct"]) * 1000)
    kept = ore(phase, cutoff)
    metal = sum(grade * kilograms for grade, kilograms in kept.items())
    assert int(row["ore_t"]) == tonnes(phase, cutoff), row
    assert int(row["ore_t"]) + int(row["waste_t"]) == int(row["total_t"]) == tonnes(phase, 0), row
    assert Fraction(row["copper_t"]) * 10**6 == metal // 100, row
    if kept:
        assert Fraction(row["average_grade_pct"]) * 10**6 == metal * 1000 // sum(kept.values()), row
    else:
        assert row["average_grade_pct"] == "", row


def chart_cards(*options):
    chart = run("chart", "blocks.csv", *options)
    assert len(chart) < 500_000
    return {
        card.find(f"{SVG}text/{SVG}title").text: card
        for card in xml.fromstring(chart)
        if card.find(f"{SVG}rect[@class='card']") is not None
    }


cards = chart_cards("--mill", str(DEMAND))
assert set(cards) == set(rock)


def label(card, kind):
    return card.findtext(f"{SVG}g[@class='{kind}']/{SVG}text")


for phase in "Norte", "Cañón <2> & 3":
    cutoff = Fraction(label(cards[phase], "cutoff").removeprefix("Cutoff ").removesuffix("%")) * 1000
    assert cutoff in rock[phase] and tonnes(phase, cutoff) >= DEMAND > tonnes(phase, cutoff + 1)
    assert label(cards[phase], "short") is None

assert label(cards["Sur"], "short") == f"Shortfall {DEMAND - tonnes('Sur', 0):,} t"
assert label(cards["Sur"], "cutoff") is None

# At these prices, only Norte has enough rock that pays. Cañón had a cutoff above, and loses it.
options = ["--mill", str(DEMAND), "--price", "3.1", "--recovery", "86.5", "--cost", "24.75"]
exact = Fraction("24.75") * 10000 / (Fraction("3.1") * Fraction("2204.62") * Fraction("86.5"))
break_even = Fraction(math.ceil(exact * 10**6), 10**6)
paying = {phase: tonnes(phase, exact * 1000) for phase in rock}

highest = max(grade for grade in rock["Norte"] if tonnes("Norte", grade) >= DEMAND)


def check_plan_and_chart(options, cutoff):
    """The cutoff is Norte's, in thousandths of a percent."""
    sent = {"Norte": ore("Norte", cutoff)}
    shortfalls = {"Norte": 0}
    for phase in "Cañón <2> & 3", "Sur":
        sent[phase] = ore(phase, exact * 1000)
        shortfalls[phase] = DEMAND - paying[phase]
    sent["All phases"] = sum(map(Counter, sent.values()), Counter())
    shortfalls["All phases"] = sum(shortfalls.values())

    rows = list(csv.DictReader(run("plan", "blocks.csv", *options).splitlines()))
    assert [row["phase"] for row in rows] == ["All phases", "Cañón <2> & 3", "Norte", "Sur"]
    cards = chart_cards(*options)
    for row in rows:
        phase = row.pop("phase")
        weight = sum(sent[phase].values())
        metal = sum(grade * kilograms for grade, kilograms in sent[phase].items())
        milled, total = weight // 1000, tonnes(phase, 0)
        assert {heading: Fraction(cell) if cell else None for heading, cell in row.items()} == {
            "demand_t": DEMAND * (3 if phase == "All phases" else 1),
            "break_even_pct": break_even,
            "cutoff_pct": Fraction(cutoff, 1000) if phase == "Norte" else None,
            "ore_t": milled,
            "waste_t": total - milled,
            "total_t": total,
            "shortfall_t": shortfalls[phase],
            "low_grade_t": paying[phase] - milled,
            "average_grade_pct": Fraction(metal * 1000 // weight, 10**6),
            "copper_t": Fraction(metal // 100, 10**6),
            "strip_ratio": Fraction(((total - milled) * 200 // milled + 1) // 2, 100),
        }, row

        assert label(cards[phase], "break-even") == f"Break-even {row['break_even_pct']}%"
        marks = label(cards[phase], "cutoff"), label(cards[phase], "short")
        if phase == "Norte":
            assert marks == (f"Cutoff {row['cutoff_pct']}%", None)
        elif phase != "All phases":
            assert marks == (None, f"Shortfall {shortfalls[phase]:,} t")


check_plan_and_chart(options, highest)

# A fine step stays above the break-even grade. A coarse one would pass it, and so stops there.
assert highest // 400 * 400 < break_even * 1000 < highest // 20 * 20 < highest
check_plan_and_chart([*options, "--cutoff-step", "0.02"], highest // 20 * 20)
check_plan_and_chart([*options, "--cutoff-step", "0.4"], break_even * 1000)
