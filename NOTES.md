# Notes

## Open questions
- SPEC.md gives no file format. Each volunteer is taken to keep one CSV file that grows, with the page's name at the start of each row.
- SPEC.md doesn't say how a disagreement is settled. Here the coordinator enters the result of the third reading, one difference at a time.

## Rules that must always hold
1. One skipped row counts as one omission, and doesn't spoil the rows below it.
2. No row that I typed is lost or counted twice when the copies are lined up.
3. A disagreement is charged to neither of us until it's been settled, and never to the one who was right.
4. Two entries marked unreadable never count as a confirmed value.
5. A row that I haven't reached yet isn't a row that I skipped.
6. A decision that the screen shows has been saved, and it stays with the rows that it was made about as the files grow.
7. The volunteers' files are never changed.
