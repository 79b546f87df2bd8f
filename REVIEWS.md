# Reviews

## 2027-01-07, at cd9b329
One small bug, and no wrong figure from a well-formed table.

### What was tried
- 4,000 random mines against a separate model in exact arithmetic: the whole plan, the whole sweep and the chart's marks. They had ties, weightless blocks, demands within a tonne of a step, both forms of break-even, and cutoff steps from 0.000001 to 100. All agreed.
- 400 charts, read back by their own axis labels and measured in Chromium. No curve was off, and no text overlapped another or left its card.
- Odd numbers, options, quotes and line endings, a table pasted twice, a table cut short, and about 1,500 names full of punctuation under each separator.
- `--out` as the table through links and standard input, output that can't be written, and the sweep piped into itself.
- Ten million blocks with 16-digit numbers (3 to 4 s, 1.4 GB), 100,000 phases (3 s), and a sweep in steps of 0.000001 (3 s).

### Bugs
**1. Some invisible characters in a phase's name get the table refused.** It's minor, since the run stops and names the line.

    printf 'volume,density,grade,phase\n100,2,1,Fase 1\n100,2,1,Fase 1\xe2\x80\x8e\n' | tmp/main plan - --mill 300

- The second name ends in U+200E, the left-to-right mark, which can come along with pasted text.
- The right answer is one phase, "Fase 1", of 400 t. Rule 10 in NOTES.md says that names that differ only in invisible characters are one phase. That's the answer with U+200B in its place, and `--mill-for` ignores U+200E.
- The program exits with 1: `line 3: the phase must be a name on one line, but is "Fase 1\xe2\x80\x8e"`, though the name is on one line. `chart` and `sweep` do the same. So do U+061C, U+200F, U+202A to U+202E and U+2066 to U+2069.

### For the owner to decide
1. **Ditto marks in an ignored column drop rows without warning.** The table below gives 600 t and a shortfall of 400 t with `--mill 1000`, where a person sees 1,000 t. Each pair of quotes is read as one note on two lines. That's correct CSV, the tests ask for it, and a spreadsheet wouldn't save the marks this way, but a table edited by hand could have them. Should a note that holds what looks like a whole row be refused, under rule 7?

       volume,density,grade,phase,note
       100,2,1,A,oxide
       100,2,1,A,"
       100,2,1,A,"
       100,2,1,A,"
       100,2,1,A,"

2. **A working cutoff can be far below break-even.** This is the open question in NOTES.md. With the one block `400,2.5,0.22,A` and `--mill 1000 --break-even 0.19 --cutoff-step 0.25`, the plan's cutoff is 0. The tonnes are right for this table, but ore control, given that cutoff, would flag any rock as ore. Adding the weightless block `0,0,0,A` changes the cutoff to 0.19.
3. **A table that's cut short in its last cell is accepted.** Under `phase,volume,density,grade`, a last row of `A,400,2.5,0.85` that's cut to `A,400,2.5,0.` is read as grade 0. The only sign is the missing line ending, which many good files lack too.
4. **`--out` can replace a table that comes through a pipe,** as NOTES.md says. `cat b.csv | tmp/main plan - --mill 5 -o b.csv` exits with 0, and the blocks are gone.

### A claim that says less than its rule
The claims on `mill.supply` let a working cutoff stop at the break-even grade when a multiple above that grade would fill the mill. Take blocks of 1,000 t at 0.22, 0.195 and 0.17, with `--mill 1000 --break-even 0.19 --cutoff-step 0.05`. The program rightly gives 0.2 and 1,000 t. A scratch copy that was changed to give 0.19 and 2,000 t still proved all 119 claims, and only tests caught it.

## 2027-01-07, second review, at 1a80bc8
One small bug. The code is the same as in the review above, so its findings still stand.

### What was tried
- 2,500 mines with numbers from 0.000001 up to every limit. Without `--cutoff-step`, all three commands print the same bytes as they did before the ticket (24af47c). Shuffling the rows changes no plan or chart, a phase's row is the same when it's planned alone, and the 1,089 rows that were compared with the sweep at their cutoff agreed.
- 8,000 tables with damaged bytes. None caused a panic, and every chart was well-formed XML.
- Names that look alike, grades halfway between two millionths, other encodings, rows that aren't blocks, and charts of barren, weightless and one-grade phases, seen in Chromium.
- `--out` with six runs at once, killed while writing, over a limit on file size, and through odd paths. The file was always whole. A killed run leaves a hidden part-file, which the next run removes.
- A table that's replaced while it's read. After a rename the answer is the old table's, and a rewrite in place is refused as busy.
- Ten million blocks with untidy names (4 s), and with 60 ignored columns (6 s). That file is 5.6 GB and takes 6.3 GB of memory, so README.md's 1.2 GB holds only for a narrow table.

### Bugs
**1. Two ditto marks in the phase column lose a block and make up a phase.** It's minor, since it takes a table that's edited by hand, and the odd name shows in the output.

    printf 'volume,density,grade,phase\n200,2.5,1,Fase 1\n200,2.5,0.8,"\n200,2.5,0.6,"\n' | tmp/main plan - --mill 1000

- The right answer is exit code 1, naming line 3. As a person reads it, the table has three blocks and 1,500 t, and rule 7 in NOTES.md says that no row is silently dropped. As CSV, line 3 has a phase that spans two lines, and the program's own rule is "a name on one line", by which it refuses `"Fase⏎1"`.
- The program exits with 0. It lists 1,000 t in all, a phase called `200,2.5,0.6,`, and a shortfall of 1,000 t. `chart` and `sweep` show that phase too. It's the same with CRLF, with semicolons, and with the phase in the first column.
- The review above found ditto marks in an ignored column, where a cell of two lines is allowed. Here it isn't.

### For the owner to decide
1. **A row of totals is counted as rock.** With the rows `200,2.5,1,A`, `200,2.5,0.6,A` and `400,2.5,0.8,Total`, "All phases" has 2,000 t and 16 t of copper, twice what the mine holds. The only sign is a phase called "Total". Should that name be refused, as "All phases" is?
2. **A code for an unknown phase becomes a phase, with a mill to fill.** With `400,2.5,1,A`, `4,2.5,0.6,#N/A`, `4,2.5,0.6,-99` and `--mill 1000`, "All phases" is 1,980 t short, though the one real phase fills the mill. An empty phase, or a grade of -99, stops the run.
3. **The chart's numbers can be misread a thousandfold in Chile.** It writes them the English way, even when the table has decimal commas and the plan follows it. The rows `20000;2,5;1,16085;A` and `40000;2,5;1,638;B` give cards with "580.425 t of copper" and "1,638 t of copper". By the table's own notation, those read as 580 thousand tonnes and under two.
4. **Names with an accent or a small first letter are listed after Z.** The order is Sulfuros, Zona Sur, mixtos, Área Norte, Óxidos. NOTES.md says only "by name".
