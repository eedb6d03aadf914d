# Notes

## Open questions
- A ruling that a row is out or illegible is taken to go for the dittos below it in both copies. So if Ada dittos under her own John Dunn, and Ben skips him and spells out Dunn, those cells open too. Should it go only for the skipper's?
- A blank in a skipped row changes nothing. So if Ada forgot that entry, Ben's dittos below it stand for his own entry above, and he can be charged for each. Should rule 17 excuse those too?

## Rules that must always hold
1. One skipped row counts as one omission, and doesn't spoil the rows below it.
2. No row that I typed is lost or counted twice when the copies are lined up.
3. A disagreement is charged to neither of us until it's been settled, and never to the one who was right.
4. Two entries marked unreadable never count as a confirmed value.
5. A row that I haven't reached yet isn't a row that I skipped.
6. A decision that the screen shows has been saved, and it stays with the rows that it was made about as the files grow.
7. The volunteers' files are never changed.
8. A line that I marked unreadable is never called a row that I skipped or added, if my partner typed that line too.
9. I'm never charged for a cell that my mark covers, and it's never confirmed.
10. Settling a shift settles nothing else. A moved value that we typed differently, or that either of us marked, stays open until it's settled itself.
11. If my columns are ruled right, I'm not charged for the shift. If my value is ruled right, or I marked it, I'm not charged for the value.
12. Each value in the agreed text was typed by both volunteers, or chosen or typed in a ruling that the screen shows. A marked entry is never written as a value.
13. A page is written whole or not at all, and never while it's unfinished or has an open difference. Each line is written once, in order, unless I ruled it out.
14. A ditto and the value that it stands for are never a difference.
15. A ditto never takes its value from another page.
16. Whatever reading the coordinator types, I'm not charged if my entry is what's written.
17. Skipping a row costs me one charge, however many dittos I typed below it.
18. A value that I spelled out is never replaced in the agreed text without a difference that shows it and a ruling on that difference.

Where the files can be read either way, rule 1 outranks rule 8, and rule 3 outranks rule 6.

## Other rules
- The files are checked every second. A last line with no line break isn't read yet, and the Files screen says so.
- Semicolons, tabs or bars may separate the cells. A row with a blank or a lone `"` for its page belongs to the page above, and a row with no entries is ignored. In pages.csv, a lone `"` is the hand above. No other ditto counts in those two places.
- Case and spacing don't matter in entries, page names or headers. Accents do.
- A damaged file, or a volunteer's that's a link to nothing, is left out and reported. Damaged decisions are never saved over, and stop the program from starting.
- Of three or more copies of a page, the pair that has rulings is compared, or else the longest two that have the same header.
- Rows are paired by likeness, in which a blank, or a ditto that doesn't match, counts for less than a wrong value. A ditto fits any entry that's like the one above it, or is under a mark, and a ditto for a mark fits any value. If each volunteer skips a different one of two similar neighbors, the two that remain are paired and differ cell by cell.
- A mark that's typed where the other copy has a blank fits a little worse than one where it has an entry.
- Agreement is the confirmed share of the cells that were compared, rounded down. It leaves out pairs of blanks, pairs of dittos that both stand for marks (rule 4), skipped rows and shifted cells. Settling changes it only where a ruling on a skipped row changes how a ditto reads. Both of a page's volunteers share it.
- Values that are one or two columns to the side make one difference. A single value, or one run of equal ones, counts only if it has changed places with a blank. Misread or marked values at either end are taken in, as far as a blank, if the row fits better that way.
- A column that's a row out of step is recognized once three distinct values have moved, and has a difference for each cell.
- A confusion is of one or two letters or digits, and is a pattern from its third case. A shift is one from its first. Settled cases still count.
- A confusion is hard handwriting if three quarters of its cases are in one hand and no one volunteer was on all of those pages. Otherwise it's a recurring slip. An unreadable mark is hard handwriting too.
- A page's need adds up its open differences: 3 for hard handwriting or a skipped row, 2 for a one-off, and 1 for a recurring slip or a shift. Ties go by the page's name.
- An acknowledged pattern is new again when some page has more cases of it than it had then. Acknowledging doesn't change the ranking.
- The coordinator enters the third reading, one difference at a time. A third volunteer's copy settles nothing by itself.
- All figures follow the files as they are now, so a charge and its practice example go when the volunteer corrects the difference.
- A difference is open again if either volunteer changes anything in its row, or what its ditto stands for, and settled again if they change it back. If two rulings that disagree are both followed to one difference, it's open.
- A row that only one copy has is called skipped. If the copy without it is ruled right, the other volunteer is charged with adding it.
- A saved ruling that a marked line was skipped or added stops applying once the line is paired. One that chose a blank that's now covered stays settled, and charges nobody.
- Rulings on rows that were taken for two skips stop applying once the rows are paired line for line.
- A saved ruling on a cell beside a shift stops applying if that cell is now one of the moved values, and the value begins open.
- A saved ruling on a shift that's now divided applies only to the difference that begins where it did. The others begin open.
- A ditto under a cell that's after its row's closing mark stands for `?`, whatever the other copy has there.
- A ruling that was saved before dittos stood for anything applies while its cell is still a difference, whatever the ditto stands for.
- An unreadable entry can't be ruled right, nor can a ditto that stands for one. A typed reading that matches neither of two readable entries charges both volunteers.
- A saved reading that's a ditto doesn't apply, so its difference is open.
- A practice list has the five commonest kinds of settled error, with up to three examples each. Saving replaces the earlier list. It's refused while the decisions can't be read, or have changed since the screen last read them.
- `w` reads every file again before it saves, so it goes by what they hold at that moment. A file that's passed over for another of the same volunteer's is only a warning.
- A file with no header yet has no say in which is the archive's. If no file has one, the agreed text's header is `page,basis`.
- A page's status goes by the two copies that are compared, and it's named as copy 1 spells it.
- A moved value that matches is written as copy 1 typed it, even in copy 2's columns. In a shifted row, whether a cell was read goes by the cell that it stands for in the other copy.
- `[illegible]` beyond the header is an extra column too, unless it's in a skipped row or a shift that was ruled illegible.
- If an earlier version's typed reading now applies to a shift, the shift is written as illegible. So is a chosen blank that a mark now covers.
