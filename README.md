# orecurve

orecurve is a command for the production office of a copper mine. It charts how much ore remains, and how rich it is, as the mine raises its cutoff, and it finds the highest cutoff that still fills the mill.

A mine's rock is divided into **blocks**, and each has a **grade**, which is its percentage of copper. The **cutoff** is the lowest grade that's sent to the mill. Rock at or above it is **ore**, and the rest is **waste**, so a higher cutoff gives richer ore but less of it. A **phase** is a part of the mine that's dug as one stage, and it has to fill the mill from its own blocks.

## An example
Run this from the project's folder. It builds the command, writes a table of five blocks, and asks for a plan in which each phase has to send the mill 1,500 tonnes.

```sh
stet build -o tmp/orecurve
cat > tmp/blocks.csv <<END
volume,density,grade,phase
400,2.5,1.2,North
400,2.5,0.6,North
400,2.5,0.3,North
200,2.5,0.8,South
200,2.5,0.2,South
END
tmp/orecurve plan tmp/blocks.csv --mill 1500
```

The last line prints this:

```csv
phase,demand_t,break_even_pct,cutoff_pct,ore_t,waste_t,total_t,shortfall_t,low_grade_t,average_grade_pct,copper_t,strip_ratio
All phases,3000,,,3000,1000,4000,500,,0.766666,23,0.33
North,1500,,0.6,2000,1000,3000,0,,0.9,18,0.5
South,1500,,,1000,0,1000,500,,0.5,5,0
```

North fills the mill at a cutoff of 0.6%, which gives 2,000 t of ore at an average of 0.9%. South has only 1,000 t of rock, so it gets no cutoff and has a **shortfall** of 500 t.

To see the curves, draw the chart and open tmp/curves.svg in a browser. It marks North with "Cutoff 0.6%" and South with "Shortfall 500 t".

```sh
tmp/orecurve chart tmp/blocks.csv --mill 1500 -o tmp/curves.svg
```

## The three commands
These use examples/blocks.csv, which is a larger mine of made-up blocks.

```sh
tmp/orecurve chart examples/blocks.csv --mill 22000000 --mill-for "Phase 1=18000000" -o tmp/curves.svg
tmp/orecurve plan examples/blocks.csv --mill 22000000 --price 4 --recovery 88 --cost 15 --cutoff-step 0.05
tmp/orecurve sweep examples/blocks.csv --step 0.25
```

- **chart** draws an SVG with a card for the whole mine and one for each phase. A card plots ore tonnage, average grade and contained copper against the cutoff, on three axes whose ticks line up. Each phase is marked with its cutoff, or else labeled with its shortfall.
- **plan** lists what the whole mine and each phase send to the mill, as CSV.
- **sweep** lists the ore, waste and total tonnes, the average grade and the copper at each cutoff, as CSV.

| Option | For | What it gives |
|-|-|-|
| `--mill TONNES` | chart, plan | The **demand**, which is the ore that fills the mill during a whole phase. |
| `--mill-for PHASE=TONNES` | chart, plan | The demand of one phase, in place of `--mill`. |
| `--break-even GRADE` | chart, plan | The [break-even grade](#the-break-even-grade), below which rock doesn't pay for its milling. |
| `--price`, `--recovery`, `--cost` | chart, plan | The figures from which to work out that grade instead. |
| `--cutoff-step GRADE` | chart, plan | A step to which each cutoff is rounded down, to give a [working cutoff](#working-cutoffs). |
| `--up-to GRADE` | chart | How far the chart goes. Otherwise it goes on until every phase is down to about 1% of its rock. |
| `--step GRADE` | sweep | How far apart the cutoffs are. It's 0.1 unless you give it. |
| `-o FILE`, `--out FILE` | all | A file to save, instead of printing. |

## What's proved, and what's only tested
The calculations are proved, for every input, in every run that finishes. Reading the table and the options, and writing the results as SVG or CSV, are only tested. Overflow, indexes and the ranges of numbers are checked at run time wherever they aren't proved safe.

These are the main things that are proved:
- Ore and waste add up to the total, in whole tonnes, and blocks of equal grade switch together.
- Raising the cutoff never increases the tonnage or lowers the average grade.
- A phase's cutoff fills the mill, and no higher one does. With `--cutoff-step`, no higher multiple of the step does.
- A phase that can't fill the mill gets no cutoff, and its shortfall is what it lacks.
- No block below the break-even grade is sent to the mill.

The [full lists](#the-proofs-and-tests-in-full) are at the end. To check them, run `stet prove --thorough`, and then `stet test --thorough --scripts`.

## The table
The table is a CSV file in UTF-8, with these columns in any order. Other columns are ignored.

| Column | Or | Holds |
|-|-|-|
| volume | volumen | m³, from 0 to 1,000,000,000 |
| density | densidad | t/m³, from 0 to 25 |
| grade | ley | percent copper, from 0 to 100 |
| phase | fase | a name, but not "All phases" in any case, which is the whole mine's, and none that contains "total" |

A table that's separated by semicolons takes decimal commas, as a Chilean spreadsheet writes it. Any other takes decimal points. Thousands separators are refused. The blocks may weigh up to 10¹² t in all. Ten million of them take a few seconds and about 1.2 GB of memory if the table is narrow. With 60 more columns, they take 6.3 GB.

### Names
A table in which two names differ only in case, such as "Fase 1" and "FASE 1", is refused, with both spellings and the line where the second first appears. Names that differ in an accent, such as "Cañón" and "Canon", are two phases. `--mill-for` needs the table's own case.

### Rows of totals
A phase whose name contains "total" in any case, such as "TOTAL", "Subtotal" or "Fase 1 Total", is refused with its line, since it looks like a row of totals. Only the name is judged, which has two limits:
- A real phase can't have those letters in its name, even in a longer word such as "Totalidad". Rename it.
- A row of totals under any other name, such as "Suma", "-99" or a real phase's, is counted as rock if its figures could be a block's. So is one that says "Total" only in a column that's ignored.

### Stray quotes
Two lone `"`, such as ditto marks, would make one cell of all the rows between them. So a row, or the row of headings, is refused in two cases, and the message names the line where it begins:
- A cell spans lines, and holds at least as many of the table's separators as there are between the headings. With five columns, that's four or more.
- Without its quotes, two of the row's lines each look like a whole row. This catches stray quotes in different columns, which share those separators among several cells.

Other notes of several lines are read as notes, and a note on one line may hold any number of separators. The rule has two limits:
- A real note of several lines is refused if it has that many separators. Put it on one line, or take some out.
- Stray quotes that take in fewer separators can't be told from a note, and still hide a row. That takes a line that doesn't look like a whole row, as when `100,2,1,A,"` is followed by the short `100,2,1,"`, or else a table in which the headings and every row are each joined to a neighbor.

## The break-even grade
`chart` and `plan` take either `--break-even GRADE`, from 0 to 100, or all three of these options. Each may have six decimal places.

| Option | Holds |
|-|-|
| `--price` | US$ per pound of copper, above 0 and at most 100 |
| `--recovery` | percent, above 1 and at most 100, so write 88 and not 0.88 |
| `--cost` | US$ per tonne milled, from 0 to 10,000 |

The grade is then cost × 10000 ÷ (price × 2204.62 × recovery), rounded up to six places. One above 100 is refused.

Rock below the break-even grade never counts toward filling the mill. A phase whose cutoff would be lower is short, and sends just its blocks at or above break-even. With no break-even grade, a short phase sends every block. The chart marks the grade with a labeled line on every card.

## Working cutoffs
`chart` and `plan` take `--cutoff-step GRADE`, above 0 and at most 100, with up to six decimal places. Each phase's cutoff is then rounded down to a multiple of the step, so that the mill is still filled. In steps of 0.05, 0.488 becomes 0.45, and 0.04 becomes 0. The phase sends its blocks at or above this working cutoff, and the plan's figures and the chart's marks follow from that. A short phase stays as it is.

Rounding never goes below the break-even grade. The working cutoff is the highest multiple of the step that fills the mill, or the break-even grade if that's higher, whatever blocks lie between. With a break-even grade of 0.19 and steps of 0.05, 0.22 becomes 0.2, and 0.197 becomes 0.19.

## The results
A row of the plan has the demand, the break-even grade, the cutoff, the ore, waste and total tonnes, the shortfall, the low-grade rock, the ore's average grade and copper, and the strip ratio.
- The cutoff is empty for a short phase and for "All phases".
- `low_grade_t` is the waste that's worth stockpiling: the whole tonnes at or above break-even, less the ore. With no break-even grade, it and `break_even_pct` are empty.
- `strip_ratio` is waste ÷ ore, to two places with halves going up. It's empty if the ore is 0 t.

Only sums are rounded to whole tonnes, and downward, so that ore is never overstated.

The results follow the table's own notation, so that the same spreadsheet can open them:
- If the table has semicolons, the sweep and the plan have semicolons and decimal commas. Otherwise they have commas and decimal points.
- They begin with a byte-order mark just when the table does, so that a spreadsheet keeps the accents.
- If the table has semicolons, every number on the chart has a decimal comma, and a point where other charts have a comma between thousands, as in "50.000 t of ore at 1,161% Cu".
- Options always take a decimal point, and messages keep one form for every table.

A command reads standard input if its table is `-`. The exit code is 1 for a bad table, 2 for a bad option or a file that can't be read, and 3 if the output can't be written. A closed pipe ends it quietly, with 141.

## The proofs and tests in full

### Proved: the figures
- Ore and waste add up to the total, in whole tonnes, at every cutoff.
- The tonnage, average grade and copper at a cutoff are those of exactly the blocks at or above it, rounded down. So blocks of equal grade switch together, and their order doesn't matter.
- Raising the cutoff never increases the tonnage or the copper, and never lowers the average grade. The average is never below the cutoff.
- Each phase keeps its name and exactly its own blocks. "All phases" has each of those blocks once, and no others. Its ore is at least the sum of the phases' ore, and exceeds that by less than a tonne for each phase.
- A volume and a density are multiplied to the nearest gram. Reading them is only tested.

### Proved: the names
- No two phases have names that differ only in case.
- Only the whole mine is called "All phases", in any case.
- No phase's name contains "total", in any case.

Tidying a name's spaces, and which tables are refused, are only tested.

### Proved: the mill
- Each phase is charted or planned with its `--mill-for`, or with `--mill` if it has none. These options are refused just when a phase has neither, or `--mill-for` names a phase twice or one that isn't there.
- Without `--cutoff-step`, the cutoff that's found for a phase fills the mill, and no higher one does.
- A working cutoff fills the mill, and no higher multiple of `--cutoff-step` does. It's either a multiple of the step or the break-even grade, so it stops at break-even only when no higher multiple fills the mill.
- No cutoff is below the break-even grade, with any step or with none.
- If a phase has no cutoff, the shortfall is what the mill still lacks with every block at or above break-even sent to it, or every block at all if there's no such grade.

### Proved: the break-even grade
- From a price, a recovery and a cost, it's the lowest grade of six places whose recovered copper pays for the milling. The chart and the plan are given that grade, or `--break-even`, or none if there's neither.
- If each option is in range, they're refused in just three cases: `--break-even` comes with any of `--price`, `--recovery` and `--cost`, only some of those three are given, or even pure copper would lose money. The ranges and the messages are only tested.
- No block below the break-even grade is sent to the mill or counted toward filling it, with or without a step. With a price, no block that's sent loses money, at its grade as read to six places.

### Proved: the plan's rows, before they become text
- "All phases" comes first, and then each phase with its own name and demand.
- A phase has the cutoff or the shortfall that its card is given, and the ore, waste, average grade and copper of exactly the blocks that it sends.
- "All phases" has no cutoff, and the sums of the phases' demands and shortfalls. Its ore, average grade and copper are those of all the blocks that the phases send, rounded once.
- In every row, ore and waste add up to the total. The low-grade rock is the whole tonnes at or above break-even less the ore, and is never more than the waste.
- A strip ratio is rounded to two places, with halves going up, and is missing just when the ore is 0 t. That each row shows its own ratio is only tested.

### Proved: what the drawing code is given
- Each phase gets one card, with its own name, curve and demand, and either its cutoff or its shortfall. If there are several phases, "All phases" gets a card with its own curve.
- Every card has the same axis of cutoffs, which reaches `--up-to`, the break-even grade and every phase's mark.
- Every card is marked with the break-even grade, just when there is one.
- The ore and waste that a phase's card states are those of the blocks that it sends to the mill.
- A plot's points are on its curve, in order, and go to the end of that axis. They give the exact figures at 0, at each thousandth of the axis, at the marked cutoff and at the break-even grade. Between those, a step may be drawn up to a thousandth of the axis early.
- A plot's three vertical axes have the same number of ticks, and each reaches as high as its points. The axis of ore also reaches the mill's demand.
- The demand, the cutoff, the shortfall and the break-even grade are marked on the same plot that's drawn.

### Only tested
| What | How it's tested |
|-|-|
| Reading the table | Generated tables, with different separators and orders of columns, have to give back every row in its own phase, or name the line of the bad one. |
| Stray quotes | A table with stray quotes in rows that are otherwise whole has to be refused, or give back every block. |
| Rows of totals | A generated row of totals has to be refused as one, whatever its figures. |
| Untidy names | A name has to give the same chart however its spaces and accents are saved. Every invisible character, such as U+200E, has to change nothing. |
| Refusing and ordering names | A table has to be refused just when a name changes case or is "All phases", and at that line. Numbered phases have to come in order. |
| The SVG | Tests read the chart of a generated mine as a person does, taking each scale from its labels and its unit. They compare its headings, curves, marks and figures with a plain model. |
| Text on a card | No text may overlap another or leave its card, on generated mines, with the longest figures, or with the break-even grade on or near the cutoff. |
| The choice of axes | Tests check that ticks are round, that little room is wasted, and where the chart ends by default. |
| The CSV | The sweep and the plan have to equal the model's on generated mines and names, for each separator, with and without a byte-order mark. |
| The plan and the chart together | They have to agree on each phase's cutoff, tonnes and shortfall, and on the decimal mark. Decimal commas may change nothing on a chart but the marks of its numbers. |
| The command line and files | Tests cover reading the options, the exit codes, and that `--out` spares the table and is saved whole or not at all. |
| Size | A million blocks go through each command. The sweep, the plan, and the chart's cutoffs and shortfall are compared with sums that are worked out separately. |

The tests don't render the picture. They measure each text by the SVG's style sheet and the widths of Helvetica and Arial, so they don't cover another font, or a long name in characters wider than W.
