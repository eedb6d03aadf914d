# Notes

## Rules that must always hold
1. One skipped row counts as one omission, and doesn't spoil the rows below it.
2. No row that I typed is lost or counted twice when the copies are lined up.
3. A disagreement is charged to neither of us until it's been settled. I'm never charged for a row, a shift or a value that I was ruled right about, or for an entry that's what's written, whatever reading the coordinator types. Nor am I charged for a cell that I marked, or that my mark covers.
4. Two entries marked unreadable never count as a confirmed value, and nor does a cell that a mark covers.
5. A row that I haven't reached yet isn't a row that I skipped.
6. A decision that the screen shows has been saved, and it stays with the rows that it was made about as the files grow.
7. The volunteers' files are never changed.
8. A line that I marked unreadable is never called a row that I skipped or added, if my partner typed that line too.
9. Settling a shift settles nothing else. A moved value that we typed differently, or that either of us marked, stays open until it's settled itself.
10. Each value in the agreed text was typed by both volunteers, or chosen or typed in a ruling that the screen shows. A value that I spelled out is never replaced without a difference that shows it and a ruling on that difference. A marked entry is never written as a value.
11. A page is written whole or not at all, and never while it's unfinished or has an open difference. Each line is written once, in order, unless the coordinator ruled it out.
12. A ditto never takes its value from another page, and it and the value that it stands for are never a difference.
13. Skipping a row costs me one charge, however many dittos I typed below it. The exception is a column in which my partner's copy of that row has a blank, or a ditto that stands for nothing. That excuses nothing, so my dittos there stand for my own entry above, and I can be charged for each.

Where the files can be read either way, rule 1 outranks rule 8, and rule 3 outranks rule 6.

## Other rules

### Reading the files
- The files are checked every second. A last line with no line break isn't read yet, and the Files screen says so.
- Semicolons, tabs or bars may separate the cells, and each file may have its own. A row with a blank or a lone `"` for its page belongs to the page above, and a row with no entries is ignored. In pages.csv, a lone `"` is the hand above.
- Case and spacing don't matter in entries, page names or headers. Accents do.
- A damaged file, or a volunteer's that's a link to nothing, is left out and reported. Damaged decisions are never saved over, and stop the program from starting.
- Of three or more copies of a page, the pair that has rulings is compared, or else the longest two that have the same header. The page's status goes by those two, and the others settle nothing.

### Comparing the copies
- In pairing rows, a blank, or a ditto that doesn't match, counts for less than a wrong value. A ditto fits any entry that's like the one above it, or is under a mark, and a ditto for a mark fits any value. A mark that's typed where the other copy has a blank fits a little worse than one where it has an entry.
- A ditto under a cell that's after its row's closing mark stands for `?`, whatever the other copy has there.
- Values that are one or two columns to the side are a shift. A single value, or one run of equal ones, counts only if it has changed places with a blank. Misread or marked values at either end are taken in, as far as a blank, if the row fits better that way.
- A column that's a row out of step is recognized once three distinct values have moved, and has a difference for each cell.
- Agreement is the confirmed share of the cells that were compared, rounded down. It leaves out pairs of blanks, pairs of dittos that both stand for marks (rule 4), skipped rows and shifted cells. Settling changes it only where a ruling on a skipped row changes how a ditto reads. Both of a page's volunteers share it.

### Patterns and ranking
- A confusion is of one or two letters or digits, and is a pattern from its third case. A shift is one from its first. Settled cases still count.
- A confusion is hard handwriting if three quarters of its cases are in one hand and no one volunteer was on all of those pages. Otherwise it's a recurring slip. An unreadable mark is hard handwriting too.
- A page's need adds up its open differences, even those of an acknowledged pattern: 3 for hard handwriting or a skipped row, 2 for a one-off, and 1 for a recurring slip or a shift. Ties go by the page's name.
- An acknowledged pattern is new again when some page has more cases of it than it had then.

### Rulings and charges
- An unreadable entry can't be ruled right, nor can a ditto that stands for one. A typed reading that's marked unreadable rules the cell illegible. One that matches neither of two readable entries charges both volunteers.
- A row that only one copy has is called skipped. If the copy without it is ruled right, the other volunteer is charged with adding it.
- A difference is open again if either volunteer changes anything in its row, or if its ditto comes to stand for something else, even through a ruling on a skipped row. It's settled again if that's changed back. If two rulings that disagree are both followed to one difference, it's open.
- All figures follow the files as they are now, so a charge and its practice example go when the volunteer corrects the difference.
- A ruling that a row was skipped or added stops applying once the row is paired, as a marked line may be, or rows that were taken for two skips.
- A practice list has the five commonest kinds of settled error, with up to three examples each. Kinds that tie are in the order of their first cases. Saving replaces the earlier list. It's refused while the decisions can't be read, or have changed since the screen last read them.

### The agreed text
- `w` reads every file again before it saves, so it goes by what they hold at that moment. A file that's passed over for another of the same volunteer's is only a warning.
- A file with no header yet has no say in which is the archive's. If no file has one, the agreed text's header is `page,basis`.
- A page is named as copy 1 spells it. A moved value that matches is written as copy 1 typed it, even in copy 2's columns.
- In a shifted row, whether a cell was read goes by the cell that it stands for in the other copy.
- `[illegible]` beyond the header is an extra column too, unless it's in a skipped row or a shift that was ruled illegible.

### Rulings that earlier versions saved
- One that chose a blank that a mark now covers stays settled, charges nobody, and is written as illegible.
- One on a cell beside a shift stops applying if that cell is now one of the moved values, and the value begins open.
- One on a shift that's now divided applies only to the difference that begins where it did. The others begin open.
- One from before dittos stood for anything applies while its cell is still a difference, whatever the ditto stands for.
- A typed reading that's a ditto doesn't apply, so its difference is open. If any other now applies to a shift, the shift is written as illegible.
