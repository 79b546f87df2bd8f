# orecurve

Charts how much ore remains, and how rich it is, as a copper mine raises its cutoff grade.

    stet build -o tmp/orecurve
    tmp/orecurve chart examples/blocks.csv --mill 22000000 --mill-for "Phase 1=18000000" -o tmp/curves.svg
    tmp/orecurve sweep examples/blocks.csv --step 0.25

**chart** draws an SVG of ore tonnage, average grade and contained copper, for the whole mine and for each phase, on three axes whose ticks line up. Each phase is marked with the highest cutoff that still fills the mill, or else labeled with its shortfall. `--mill` is the tonnes of ore that fill the mill during a phase, and `--mill-for` sets that for one phase. The chart goes on until every phase is down to about 1% of its rock, or as far as `--up-to GRADE`.

**sweep** lists ore, waste and total tonnes, average grade and copper at each cutoff, as CSV.

Both print unless they're given `-o FILE`, and read standard input if the table is `-`. The exit code is 1 for a bad table, 2 for a bad option or a file that can't be read, and 3 if the output can't be written.

## The table
It's a CSV file in UTF-8, with these columns in any order. Other columns are ignored. The example's blocks are made up.

| Column | Or | Holds |
|-|-|-|
| volume | volumen | m³, from 0 to 1,000,000,000 |
| density | densidad | t/m³, from 0 to 25 |
| grade | ley | percent copper, from 0 to 100 |
| phase | fase | a name |

A table that's separated by semicolons takes decimal commas, as a Chilean spreadsheet writes it. Any other takes decimal points. Thousands separators are refused. The blocks may weigh up to 10¹² t in all. Ten million of them take a few seconds and about 1.2 GB.

## What's proved
For any blocks, once they've been read and weighed:
- Ore and waste add up to the total, in whole tonnes, at every cutoff.
- The tonnage, average grade and copper at a cutoff are those of exactly the blocks at or above it, rounded down. So blocks of equal grade switch together, and their order doesn't matter.
- Raising the cutoff never increases the tonnage or the copper, and never lowers the average grade. The average is never below the cutoff.
- The cutoff that's found for a phase fills the mill, and no higher one does. If there's none, the shortfall is what the mill still lacks with every block sent to it.
- A plot's three vertical axes have the same number of ticks, and each reaches as high as its curve.

## What's only tested
Reading the table, weighing its blocks and grouping them by phase; matching the mill's demands to phases; choosing the cutoffs to plot; and writing the numbers, curves and marks into the SVG and the CSV. One test runs a million blocks through both commands, and compares them with sums that it works out separately. Overflow is checked at run time wherever it isn't proved impossible.
