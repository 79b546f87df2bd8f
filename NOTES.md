# Notes

## Rules that must always hold
1. Ore and waste add up to the total, in whole tonnes, at every cutoff and in every row of the plan. The plan's low-grade rock is part of the waste.
2. A block is ore exactly when its grade is at least the cutoff, so blocks of equal grade switch together, whatever their order in the table.
3. Raising the cutoff never increases the tonnage or lowers the average grade.
4. A phase fills the mill only with rock at or above the break-even grade, so no cutoff is below that grade, and with a price given, no block sent to the mill loses money.
   - If it can fill the mill, its cutoff does. Without `--cutoff-step` no higher cutoff does. With it no higher multiple of the step does, even when the cutoff has stopped at break-even.
   - If it can't, it gets no cutoff, and is labeled with the tonnes that it lacks.
5. "All phases" holds exactly the blocks of the phases, and each phase is measured against its own demand.
6. Read off the axes' own labels and units, a chart's curves and marks give the true figures. The ticks of its three vertical axes sit on the same grid lines, and no curve runs off its axis.
7. No row of the table is silently dropped or misread. A bad one stops the run, and its line is named. Stray quotes never lose a block in silence. The owner accepts the limits that README.md gives under [Stray quotes](README.md#stray-quotes) and [Rows of totals](README.md#rows-of-totals).
8. Names that differ only in the width of their spaces, invisible characters or how an accent is saved are one phase, and no two phases have names that differ only in case. Only the whole mine is called "All phases", and no phase's name contains "total" in any case.
9. The same blocks and options give the same names and figures in the sweep and in the plan, however the table is separated. The chart gives each phase the plan's cutoff, tonnes and shortfall, and has the plan's decimal mark.
10. Every card shows its phase's whole name, every figure on it can be read, and no text on it hides another.

## Other rules

### The table
- The separator is whichever of a comma, a semicolon, a tab or a bar splits the first row that isn't empty into the four headings. Headings ignore case.
- Numbers are rounded to six decimal places, so 0.30000000000000004 and 0.3 are one grade. It's the rounded grade that's compared with a cutoff or the break-even grade.
- An empty cell, or a code such as -99 for an unknown grade, stops the run. A block of no volume or density is accepted, and weighs nothing.
- A row whose cells are all empty is skipped, but a cell that holds the table's separator, even a tab, isn't empty.
- In a row that spans lines, a line looks like a whole row if, with its quotes left out, it has as many cells as there are headings, and at least three of them are numbers, empty, or the headings that we read. A CR alone counts as a line break there.

### Names
- In the table and in `--mill-for`, a name ignores the spaces around it, the kind and number of spaces between its words, and invisible characters such as U+200B and the marks of direction. The results leave those out, and a name with nothing else in it is refused. Whether there is a space counts, so "Allphases" is a name that a phase may have.
- Phases are listed by name, with "Fase 2" or "Fase 002" before "Fase 10".

### The figures
- Each phase has to fill the mill from its own blocks, with no stockpile from another.
- Where there's no ore there's no average grade, so its curve ends and its cell in the sweep or the plan is empty. Less than a tonne of ore is listed as 0 t, but still has its average and its copper.

### The chart
- The axis of cutoffs ends on a round tick. Each card has its own vertical scales.
- With a break-even grade, a short phase's card gives its ore, average grade, copper and waste at that grade.
- Average grades are rounded to three places, so one can read just below a cutoff that has more. Copper is rounded down, to whole tonnes, or to three places below 1,000 t.
- A mine with one phase gets no card for "All phases". A card's heading is in smaller type if it's over 36 characters.

### The sweep, the plan and `--out`
- The lines of a sweep or a plan end in LF, whatever the table's do, and any cell may be in quotes. A name gets a ' before anything that a spreadsheet could run as a formula, at its start or after a comma or a semicolon.
- Each phase's rows in a sweep end at the first cutoff that leaves no ore.
- `--out` is refused if it names the table, even one that's redirected to standard input. A table that comes through a pipe can't be traced to its file, so it isn't protected. A run that fails leaves the file that `--out` names as it was.
