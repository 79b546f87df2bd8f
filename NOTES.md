# Notes

## Open questions about the spec
- Rule 7 says that stray quotes never lose a block in silence, but a cell of several lines with fewer separators than the headings have is to be read as a note. Under five headings, the row `100,2,1,A,"` and then the short row `100,2,1,"` make just such a note, and the second row is lost. For now that's accepted, and README.md gives it as a limit. Should every cell of several lines be refused instead?

## Rules that must always hold
1. Ore and waste add up to the total, in whole tonnes, at every cutoff.
2. A block is ore exactly when its grade is at least the cutoff, so blocks of equal grade switch together, whatever their order in the table.
3. Raising the cutoff never increases the tonnage or lowers the average grade.
4. The cutoff marked for a phase fills the mill. Without `--cutoff-step` no higher cutoff does, and with it no higher multiple of the step does. No cutoff is below the break-even grade, and a working cutoff stops there only when no higher multiple fills the mill.
5. A phase that can't fill the mill, or could only with rock below the break-even grade, gets no cutoff, and is labeled with the tonnes that it lacks.
6. The ticks of a chart's three vertical axes sit on the same grid lines, and no curve runs off its axis.
7. No row of the table is silently dropped or misread. A bad one stops the run, and its line is named. Stray quotes never lose a block in silence.
8. "All phases" holds exactly the blocks of the phases, and each phase is measured against its own demand.
9. Read off the axes' own labels and units, a chart's curves and marks give the true figures.
10. Names that differ only in the width of their spaces, invisible characters or how an accent is saved are one phase, and every phase's card shows its whole name.
11. No two phases in a chart, a sweep or a plan have names that differ only in case, only the whole mine is called "All phases", and no phase's name contains "total" in any case.
12. The same blocks give the same names and figures in the sweep and in the plan, however the table is separated.
13. Every figure on a card can be read, and no text on a card hides another.
14. No block below the break-even grade is ever counted toward filling the mill, and with a price given, no block sent to the mill loses money.
15. For the same options, the plan and the chart give each phase the same cutoff, tonnes and shortfall. A chart and its plan have the same decimal mark.
16. In every row of the plan, ore and waste add up to the total, and the low-grade rock is part of the waste.

## Other rules
- The mill's demand is the tonnes that it needs over a whole phase. Each phase has to fill it from its own blocks, with no stockpile from another.
- Only sums are rounded to whole tonnes, and downward, so that ore is never overstated. So the tonnes for all phases together can exceed the sum of the phases' tonnes, by less than a tonne for each phase.
- A block that's exactly at the cutoff is ore, and one that's exactly at the break-even grade is worth milling.
- A phase keeps its highest cutoff if that's at or above the break-even grade. Otherwise it's short, and sends the mill just its blocks at or above break-even. With no break-even grade, a short phase sends every block. The shortfall is the demand less the whole tonnes that are sent.
- With `--cutoff-step`, a phase sends its blocks at or above the working cutoff. The step never changes whether a phase is short, or by how much.
- In the plan, the demand and the shortfall of "All phases" are the sums of the phases', so one phase's surplus never hides another's shortfall. Its other figures come from all the blocks together, each sent or not as its own phase decides, and are rounded once.
- Numbers in the table are rounded to six decimal places, so 0.30000000000000004 and 0.3 are one grade. It's the rounded grade that's compared with a cutoff or the break-even grade. A block is weighed to the nearest gram.
- An empty cell, or a code such as -99 for an unknown grade, stops the run. A row whose cells are all empty is skipped, but a cell that holds the table's separator, even a tab, isn't empty. A block of no volume or density is accepted, and weighs nothing.
- In a row that spans lines, a line looks like a whole row if, with its quotes left out, it has as many cells as there are headings, and at least three of them are numbers, empty, or the headings that we read. A CR alone counts as a line break there.
- The separator is whichever of a comma, a semicolon, a tab or a bar splits the first row that isn't empty into the four headings.
- Headings ignore case. Phase names, in the table and in `--mill-for`, ignore what can't be seen: spaces around them, the kind and number of spaces between words, invisible characters such as U+200B and the marks of direction, and whether an accent is saved apart from its letter. The results leave those characters out, and a name with nothing else in it is refused. Whether there is a space counts, so "Allphases" is a name that a phase may have. Phases are listed by name, with "Fase 2" or "Fase 002" before "Fase 10".
- A chart or a plan needs a demand for every phase. `--mill-for` is refused if it names a phase that isn't in the table, or names one twice.
- Every card shares one axis of cutoffs, which ends on a round tick, and goes past `--up-to` if a phase's mark or the break-even grade needs it to. With `--cutoff-step`, the marks are the working cutoffs. Each card has its own vertical scales.
- Every card has a labeled line at the break-even grade, if there is one, and the curves still start at 0. A short phase's card then gives its ore, average grade, copper and waste at break-even.
- The curves are drawn from a thousand cutoffs across the chart. Marked cutoffs and the figures above each plot come from every block.
- The chart rounds average grades to three places, so one can read just below a cutoff that has more. It rounds copper down, to whole tonnes, or to three places below 1,000 t. Where there's no ore there's no average, so its curve ends and its cell in the sweep or the plan is empty. Less than a tonne of ore is listed as 0 t, but still has its average and its copper.
- A mine with one phase gets no card for "All phases". A card's heading is the whole name, in smaller type if it's over 36 characters.
- The lines of a sweep or a plan end in LF, whatever the table's do, and any cell may be in quotes. Each phase's rows in a sweep end at the first cutoff that leaves no ore. A name gets a ' before anything that a spreadsheet could run as a formula, at its start or after a comma or a semicolon.
- `--out` is refused if it names the table, even one that's redirected to standard input. A table that comes through a pipe can't be traced to its file, so it isn't protected. A run that fails leaves that file as it was.
