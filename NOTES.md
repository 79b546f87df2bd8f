# Notes

## Open questions about the spec
- **How much fills the mill?** The spec gives no figure, and no length for a phase. The user gives the tonnes that the mill needs over a whole phase. Each phase has to fill it from its own blocks, with no stockpile from another.
- **Where are tonnes made whole?** Rounding each block would add up to a real error over a large model, so only sums are rounded, and downward, so that ore is never overstated. The cost is that the tonnes for all phases together can exceed the sum of the phases' tonnes, by less than a tonne for each phase.
- **Is a block exactly at the cutoff ore?** Yes, since the cutoff is "the lowest grade worth sending to the mill".

## Rules that must always hold
1. Ore and waste add up to the total, in whole tonnes, at every cutoff.
2. A block is ore exactly when its grade is at least the cutoff, so blocks of equal grade switch together, whatever their order in the table.
3. Raising the cutoff never increases the tonnage or lowers the average grade.
4. The cutoff marked for a phase fills the mill, and no higher cutoff does.
5. A phase that can't fill the mill gets no cutoff, and is labeled with the tonnes that it lacks.
6. The ticks of a chart's three vertical axes sit on the same grid lines, and no curve runs off its axis.
7. No row of the table is silently dropped or misread. A bad one stops the run, and its line is named.
