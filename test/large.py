#!/usr/bin/env python3
"""Runs a million blocks through each command, and checks them against sums worked out here.

Grades and cutoffs are in thousandths of a percent. `rock` maps each phase, and the whole mine, to
the kilograms that it has at each grade.
"""
import csv
import math
import os
import random
import subprocess
import xml.etree.ElementTree as xml
from collections import Counter, defaultdict
from fractions import Fraction

TABLE = "blocks.csv"
WHOLE, NORTE, CANON, SUR = "All phases", "Norte", "Cañón <2> & 3", "Sur"
DEMAND = 40_000_000  # Sur has about 19 million tonnes, and the other phases have more than this.
SVG = "{http://www.w3.org/2000/svg}"

# At these prices, only Norte has enough rock that pays. Cañón fills the mill only without them.
PRICE, RECOVERY, COST = "3.1", "86.5", "24.75"


def write_table():
    """Returns the rock that's in the table."""
    rock = defaultdict(Counter)
    draw = random.Random(1)
    with open(TABLE, "w", encoding="utf-8") as table:
        table.write("volume,density,grade,phase\n")
        for _ in range(1_000_000):
            phase = draw.choices([NORTE, CANON, SUR], [6, 3, 1])[0]
            volume, density = draw.choice([125, 62, 31]), draw.randint(2400, 2900)
            grade = min(int(draw.lognormvariate(6.1, 0.6)), 100_000)
            table.write(f"{volume},{density / 1000},{grade / 1000},{phase}\n")
            for name in phase, WHOLE:
                rock[name][grade] += volume * density
    return rock


def run(command, *options):
    arguments = [os.environ["PROGRAM"], command, TABLE, *options]
    return subprocess.run(arguments, check=True, stdout=subprocess.PIPE, encoding="utf-8").stdout


def csv_rows(command, *options):
    return list(csv.DictReader(run(command, *options).splitlines()))


def chart_cards(*options):
    chart = run("chart", *options)
    assert len(chart) < 500_000
    return {
        card.find(f"{SVG}text/{SVG}title").text: card
        for card in xml.fromstring(chart)
        if card.find(f"{SVG}rect[@class='card']") is not None
    }


def label(card, kind):
    return card.findtext(f"{SVG}g[@class='{kind}']/{SVG}text")


def ore(by_grade, cutoff):
    return Counter({grade: kilograms for grade, kilograms in by_grade.items() if grade >= cutoff})


def tonnes(by_grade, cutoff=0):
    return sum(ore(by_grade, cutoff).values()) // 1000


def metal(by_grade):
    return sum(grade * kilograms for grade, kilograms in by_grade.items())


def copper_tonnes(by_grade):
    return Fraction(metal(by_grade) // 100, 10**6)


def average_percent(by_grade):
    return Fraction(metal(by_grade) * 1000 // sum(by_grade.values()), 10**6)


def exact_break_even():
    percent = Fraction(COST) * 10000 / (Fraction(PRICE) * Fraction("2204.62") * Fraction(RECOVERY))
    return percent * 1000


def rounded_break_even():
    """Rounds up to a millionth of a percent."""
    return Fraction(math.ceil(exact_break_even() * 1000), 1000)


def check_sweep(rock):
    rows = csv_rows("sweep")
    assert {row["phase"] for row in rows if row["ore_t"] == "0"} == set(rock)
    for row in rows:
        part = rock[row["phase"]]
        kept = ore(part, int(Fraction(row["cutoff_pct"]) * 1000))
        assert int(row["ore_t"]) == tonnes(kept), row
        assert int(row["ore_t"]) + int(row["waste_t"]) == int(row["total_t"]) == tonnes(part), row
        assert Fraction(row["copper_t"]) == copper_tonnes(kept), row
        if kept:
            assert Fraction(row["average_grade_pct"]) == average_percent(kept), row
        else:
            assert row["average_grade_pct"] == "", row


def check_chart_without_prices(rock):
    cards = chart_cards("--mill", str(DEMAND))
    assert set(cards) == set(rock)
    for phase in NORTE, CANON:
        percent = label(cards[phase], "cutoff").removeprefix("Cutoff ").removesuffix("%")
        cutoff = Fraction(percent) * 1000
        assert cutoff in rock[phase]
        assert tonnes(rock[phase], cutoff) >= DEMAND > tonnes(rock[phase], cutoff + 1)
        assert label(cards[phase], "short") is None

    assert label(cards[SUR], "short") == f"Shortfall {DEMAND - tonnes(rock[SUR]):,} t"
    assert label(cards[SUR], "cutoff") is None


def expected_plan(rock, cutoff):
    """Returns each row's figures at the prices, if Norte has this cutoff."""
    sent, shortfalls = {NORTE: ore(rock[NORTE], cutoff)}, {NORTE: 0}
    for phase in CANON, SUR:
        sent[phase] = ore(rock[phase], exact_break_even())
        shortfalls[phase] = DEMAND - tonnes(sent[phase])
    sent[WHOLE] = sum(sent.values(), Counter())
    shortfalls[WHOLE] = sum(shortfalls.values())

    plan = {}
    for phase in sent:
        milled, total = tonnes(sent[phase]), tonnes(rock[phase])
        plan[phase] = {
            "demand_t": DEMAND * (3 if phase == WHOLE else 1),
            "break_even_pct": rounded_break_even() / 1000,
            "cutoff_pct": Fraction(cutoff, 1000) if phase == NORTE else None,
            "ore_t": milled,
            "waste_t": total - milled,
            "total_t": total,
            "shortfall_t": shortfalls[phase],
            "low_grade_t": tonnes(rock[phase], exact_break_even()) - milled,
            "average_grade_pct": average_percent(sent[phase]),
            "copper_t": copper_tonnes(sent[phase]),
            "strip_ratio": Fraction(((total - milled) * 200 // milled + 1) // 2, 100),
        }
    return plan


def check_plan_and_chart(options, plan):
    rows = csv_rows("plan", *options)
    assert [row["phase"] for row in rows] == [WHOLE, CANON, NORTE, SUR]
    cards = chart_cards(*options)
    for row in rows:
        phase = row.pop("phase")
        figures = {heading: Fraction(cell) if cell else None for heading, cell in row.items()}
        assert figures == plan[phase], row

        assert label(cards[phase], "break-even") == f"Break-even {row['break_even_pct']}%"
        marks = label(cards[phase], "cutoff"), label(cards[phase], "short")
        if phase == NORTE:
            assert marks == (f"Cutoff {row['cutoff_pct']}%", None)
        elif phase != WHOLE:
            assert marks == (None, f"Shortfall {plan[phase]['shortfall_t']:,} t")


def check_with_prices(rock):
    options = ["--mill", str(DEMAND), "--price", PRICE, "--recovery", RECOVERY, "--cost", COST]
    highest = max(grade for grade in rock[NORTE] if tonnes(rock[NORTE], grade) >= DEMAND)
    check_plan_and_chart(options, expected_plan(rock, highest))

    # A fine step stays above the break-even grade. A coarse one would pass it, and so stops there.
    fine, coarse, break_even = highest // 20 * 20, highest // 400 * 400, rounded_break_even()
    assert coarse < break_even < fine < highest
    check_plan_and_chart([*options, "--cutoff-step", "0.02"], expected_plan(rock, fine))
    check_plan_and_chart([*options, "--cutoff-step", "0.4"], expected_plan(rock, break_even))


def main():
    rock = write_table()
    check_sweep(rock)
    check_chart_without_prices(rock)
    check_with_prices(rock)


if __name__ == "__main__":
    main()
