# Census Double Entry Watch

This full-screen terminal program is for the coordinator of an archive that has each old census page typed by two volunteers. It follows their files as they grow, lines up the two copies of each page, and lists where they differ. It tells hard handwriting from skipped rows, shifted columns and recurring slips, and ranks the pages that most need a third reading.

You settle each difference by looking at the original page and making a *ruling*. Only then is a mistake *charged* to the volunteer who made it. The program saves the agreed text of the settled pages, and a short practice list for each volunteer.

## Settling a page

Build the program, and start it on the sample archive:

    stet build
    tmp/main sample

The first screen ranks the sample's eight pages, and f001 is at the top:

    Page Hand        Typed by                 Agree Need Hard Skip Other Slip Shift
    f001 J. Moss     ada, ben                 94.2%   16    5    ·     ·    1     ·
    f004 J. Moss     ben, dev                 95.6%   15    4    ·     ·    ·     3

**Settle the page.** Press Enter to open its six differences. Copy 1 is Ada's, and copy 2 is Ben's. For each, press the number of the copy that's right, and then Down. Here the numbers are `2`, `1`, `1`, `1`, `1` and `2`. Each ruling is saved at once, and the list then reads:

    Page:line Column  Copy 1              Copy 2               Status
    f001:3    name    Elizo               Eliza                ✓ ben is right
    f001:5    surname Munro               Mnnro                ✓ ada is right
    f001:8    name    Hannah              Honnah               ✓ ada is right
    f001:12   age     8                   ?                    ✓ ada is right
    f001:13   name    Hannah              Honnah               ✓ ada is right
    f001:14   name    Thomos              Thomas               ✓ ben is right

**Save the agreed text.** Press Esc to go back, and then `w`. The screen says `Saved in review: 2 pages written, 6 held back.` The second page is f002, which had no differences. sample/review/agreed.csv has the rows of both, and begins:

    page,surname,name,relation,sex,age,occupation,birthplace,basis
    f001,Carter,Thomas,Head,M,50,Carter,Durham,agreed
    f001,Carter,Louisa,Wife,F,47,,Durham,agreed
    f001,Carter,Eliza,Daughter,F,6,Scholar,Durham,settled

sample/review/status.csv says what holds the other pages back, and begins:

    page,status
    f001,ready
    f002,ready
    f003,3 open

**Save a practice list.** Press Tab three times for the Volunteers screen, Down to select Ben, and `s`. That writes sample/review/practice/ben.txt. It leaves out the age that he marked with `?`, since admitting that something is unreadable isn't a mistake.

    Practice list for ben

    1. Watch for "a" typed as "o" (2 times)
       f001, line 8, name: you typed "Honnah" for "Hannah"
       f001, line 13, name: you typed "Honnah" for "Hannah"

    2. Watch for "u" typed as "n" (1 time)
       f001, line 5, surname: you typed "Mnnro" for "Munro"

Press `q` to quit. To start the example afresh, remove sample/review.

## Screens and keys

Tab, Left and Right change the screen, Up and Down select, and `q` quits.

| Screen | Shows | Keys |
|-|-|-|
| Pages | The ranking for a third reading, with the open differences by cause, and which pages are ready | Enter opens the differences, `w` saves the agreed text |
| Agreement | Graphs by column, volunteer and original hand | |
| Patterns | Recurring letter confusions and shifted columns | Enter opens the cases, `a` acknowledges, `u` undoes that |
| Volunteers | Settled errors, and a practice list | `s` saves the list, `S` saves everyone's, `j` and `k` scroll it |
| Files | Files that are damaged or not read, and pages that have only one copy | |

To settle a difference, press `1` or `2` for the copy that's right, `t` to type what the original says, or `i` if it's illegible. A typed reading that's a ditto is refused, so spell it out. `u` reopens a difference, and Esc goes back. Long entries are spelled out below the rows, in up to three lines each.

Practice lists can be saved while a volunteer's file is damaged. They then leave out that file's pages, and the screen gives a warning.

## The archive's folder

    volunteers/NAME.csv         what each volunteer has typed
    pages.csv                   optional: "page,hand", for whose handwriting each page is in
    review/decisions.json       saved by the program at each ruling or acknowledgment
    review/practice/NAME.txt    saved by the program when you ask
    review/agreed.csv           the ready pages' rows, saved when you ask
    review/status.csv           each page's status, saved with them

In volunteers/, the ending `.csv` counts in any case. If several files give one volunteer's name, only the one that ends in lowercase `.csv` is read, and each of the others is a problem. If none does, none is read. Any other file in volunteers/ is listed on the Files screen as not read, unless its name begins with `.` or `~`.

Case matters in the rest of a name. So Ben.csv and ben.csv are two volunteers, and so are Ben.CSV and ben.csv. A pages.CSV isn't read, and every hand is then "(unknown)".

A volunteer's file is CSV in UTF-8, with one row on each line. Its first column is `page`. The others are up to you, but have to be the same for everyone.

    page,surname,name,age
    f001,Turner,John,41
    f001,Turner,Han?ah,38
    f001,[end]

An entry is marked unreadable by a `?` anywhere in it, or by `[unreadable]` or `[illegible]`. A page is finished at `[end]`, or when the typing goes on to a page that was begun after it. Until then, rows that are missing from its end aren't omissions. So going back to an earlier page finishes nothing, and nor does a line with only a page's name.

## What's proved, and what's only tested

The numbers are those of the rules in NOTES.md. The next section explains marks, dittos, shifts and skips.

### Proved

The compiler proves these for every input. The proofs begin with the rows that have been read, and end before the screens.

- **A skipped row (1)** is exactly one omission, and every other row faces its partner, in two cases:
  - The copies are finished and otherwise typed the same, dittos included.
  - The skip is *clear*, whatever slips, shifts and marks there are, and even if the copies are unfinished. That means that each of the skipper's rows has a partner in the other copy, is fairly like it, and is plainly more like it than any other row. No row of the other copy may have more than three cells unread, or be typed just like one of the skipper's that isn't its partner. Likeness is by the program's own score, which is only tested.

  That's only about pairing the rows. That the dittos below a skip go by the skipped row is only tested.
- **Each row (2)** of either copy is on exactly one of the page's lines, in the order that it was typed. No ruling changes which.
- **The copies** aren't mixed up. Each side of a compared page is its own volunteer's copy, as it was last read. When two rows are compared, each cell is a match, a pair of blanks or part of a difference.
- **A ditto (12)** takes its value from its own column of its own page. It stands for the top of its run (for nothing, if that's a blank or there's none), allowing for rows that are ruled out or illegible. It may also *borrow* an entry, as it does below a skip. No difference in a cell is between two dittos, or between a ditto and a readable value that it stands for or has borrowed.
- **A shift (9)** hides nothing. Once a shift has been found, each value that it moved is the same as the one that it stands for, or is a difference of its own. That leaves out a pair of cells if each is blank or is matched in its own column. A ruling on a shift never applies to a moved value, nor the other way round.
- **Charges (3, 13)** follow the rulings. A difference with no ruling, or one that's ruled illegible, is charged to nobody. Nobody is charged who was ruled right, or whose entry matches a reading that you spelled out. Nobody is charged for a cell in which their ditto has borrowed. Anyone else whose readable entry differs from the readable one that you chose or spelled out is charged. A volunteer's total is just the charges to their own side of each page, and with no rulings there are no mistakes to practice. A reading that's a ditto never applies.
- **The confirmed figures (4)** of a page, and of the whole archive, are never more than the paired cells in which both volunteers typed or dittoed the same readable value, or typed two dittos that aren't both for marks. On a page with no shifted row, the figure is exactly that. An entry with a `?` is never readable.
- **A row that hasn't been reached (5)** isn't skipped. A line that a copy lacks is an omission just if that copy is finished or has a row on a later line. An unfinished copy has no omissions if it's the same as the start of the other, or a clear match for it.
- **A ruling (6)** stays with its rows. While both files only grow, a ruling applies to just the same column of the same two rows. If one has only grown, it never passes to another row of that one, whatever happens to the other. It never applies to rows that read differently. These go by the rows' checksums, and leave out an earlier version's rulings.
- **A decision (6)** settles or reopens only the difference that it names, and acknowledging a pattern settles none. After it's saved, the report has the decisions that were encoded for the file. If saving fails, the report isn't changed. A practice list is saved only after the file has been read and found to hold the report's decisions.
- **A mark (3, 4)** covers exactly the cells that the rule for an unreadable line names, going by the cell that each stands for if it's shifted. Whatever the ruling, nobody is charged for a cell that they marked or that their mark covers, or for their ditto of one. A whole row or a shift can still be charged.
- **The agreed text (10)** makes nothing up. Each cell is blank, `[illegible]`, a readable value that both volunteers typed on that line, or one that a ruling on that line chose or gave. A ditto is written as what it stands for, as what's written just above it, or as it was typed. A readable value that the copies match on is written, unless a difference covers its column. If either spelled it out, it's written as spelled.
  - That a disputed cell follows its ruling, and isn't just left blank or illegible, is only tested.
- **A page's merged text (11)** has each of its lines once, in order, except for a skipped row whose skipper was ruled right. A page is called ready only if both copies are finished and have the header that was found to be the archive's, and no difference is open.
- **Saving the agreed text** begins only after the files have been read again, with none reported unreadable but pages.csv, and with the decisions that were shown.

### Checked as the program runs

The runtime enforces that nothing is written outside review/ (7).

Each time a page is merged, it's checked to be finished with no open difference (11), and an entry that's written because the copies match is checked to match (10).

### Only tested

- Lining up is only tested when a skip isn't clear, there are several, or the skipper is ahead of the other copy. So is the rule that a marked line finds its partner (8). Pages are drawn at random, and each is checked against its planted mistakes.
- Tests check which entries are dittos, what they borrow from a skipped row, and what a ruling on that row changes. Drawn pages with dittos and skips are checked against their originals, and against files in which the row is taken out or marked.
- Tests check that each shift and differing cell that's found in a pair of rows is then put on the page's list.
- Tests check that slid columns are told from two skips, and two shifts from one. They also check where a shift begins and ends, and which column names a moved value.
- Tests check that a ruling stays when either file is edited, is followed when both are, and lapses when its ditto stands for something else. They also check that an earlier version's rulings are upgraded, and that decisions survive a power cut or a second coordinator.
- In the agreed text, tests check the disputed and unread cells, the basis, the choice of header, the statuses other than `ready`, and the CSV itself. They also check that the two files survive a power cut, a full disk or a second coordinator.
- Tests check that a key makes the decision that it names, and that a typed ditto is refused.
- The rest is only tested too. That includes choosing and reading the files, telling when a page is finished, choosing which copies to compare, recognizing the other marks, finding shifts and confusions, the other totals, the practice lists, the ranking and the screens.

## Rules and limits

NOTES.md has the rules that must always hold, and the finer ones that aren't given here.

### A line that can't be read

When the last thing typed in a row is marked unreadable, the mark also covers each later cell in which the other copy has something. So `f001,[illegible]` stands for a whole line, and `f001,Turner,?` for all of it but the surname. Trailing separators make no difference.

A covered cell is shown as `(?)`, and counts as marked unreadable in lining up, agreement, ranking, settling and charges. Two blanks still count for nothing, and a blank before the row's last entry is still a blank.

A mark can't say how far it reaches, so the rule has limits:

- Any mark counts, even `Han?ah`. If it's the last thing typed, a later cell that was forgotten or really is blank is covered too, and isn't charged. If anything is typed after it, it covers nothing.
- If the values before the mark are in the wrong columns, that shift is still one difference, and can be charged. The mark and the cells that it covers move with them.
- A mark never reaches past its own row, so each unreadable line needs one.
- If a marked row fits two neighboring lines equally well, and the other of them was skipped, it goes with the earlier one. The omission may then be shown one line too low.
- If the partner skipped a row, the files can't always show which. A row of theirs that differs from the mark's neighbor by only one wrong cell or two slips, as a twin's might, is taken for that neighbor, and the marked line is called skipped, since rule 1 in NOTES.md outranks rule 8. A row that differs more goes with the mark.
- If the partner skips a marked line, and its typist skips the line beside it, the two that remain are usually paired.
- Near a skipped row, a marked line goes with one that the partner marked too, sooner than with a readable neighbor. If the two marks were really for different lines, a row beside them may be paired wrongly.
- Rarely, while a copy is unfinished, that happens with no skip at all, and a marked line is called skipped.

### Dittos

An entry that's just `"`, `do`, `do.` or `ditto`, in any case, stands for the entry above it in that volunteer's copy of the page. A run of them stands for the entry at its top. On a page's first line, or under a blank, a ditto stands for nothing. The page column and pages.csv know only `"`.

- Against a spelled-out entry, a ditto is compared, chosen and charged as what it stands for, even if that's a mark. It's never a case of a letter confusion. The list of differences shows it as `" (Hall)`, and the rows stay as typed.
- Two dittos match, whatever they stand for. They're confirmed unless both stand only for marks.
- In or under a shifted row, a ditto stands for what its typist has above it in the column where it was typed. So it may differ from a spelled-out entry, and is then settled and charged like any other cell.
- Below a row that its typist skipped, a run of dittos also matches the other copy's entry in that row, or what that entry stands for. If it matches neither, it's listed and chosen as the skipped row's entry, even one that's marked or covered, and its typist is never charged for it. Of several skipped rows, it's the nearest that isn't ruled out.
- While a skipped row is ruled out, the dittos below it in both copies are compared, listed and charged as if it weren't there. While it's ruled illegible, they read as if it were all marked. That can open cells, which then aren't confirmed, and changing the ruling back closes them. No ruling changes how the rows are paired.

The rule has limits:

- A `"` that's alone between separators never begins a quoted cell. So a quoted entry can't begin with the separator: `", junior"` is a ditto and `junior"`. Any other `"` at the start of an entry does begin one, and a later ditto can close it, as in `"Cook,"`.
- A name that's spelled Do is taken for a ditto, so it can't be typed as a reading either.
- A shift in a row that's mostly dittos may show as separate cells, if the other copy spells them out.
- If the skipped row's entry is a blank, or a ditto that stands for nothing, the dittos below it are listed, chosen and charged by their own copy's entry above.

### Shifted columns

A run of values that are in the wrong columns is one difference, and its ruling says only whose columns are right. It includes the value or blank that was left out or put in.

A readable value that both copies have in the same column ends a shift. What's misplaced on each side of it is settled by itself, as a shift or as separate cells, and whatever lies between is compared where it stands. Equal neighbors that have moved together don't end one.

Each moved value is compared with the one that it stands for in the other copy. If they differ, or either is marked, that's a difference of its own, which is listed after the shift. The two can be settled in either order. The value is named by copy 1's column, or by copy 2's while the shift is settled for copy 2. Agreement and the confirmed figures leave out all shifted cells.

The files can't always show where a shift begins or ends:

- Two misplaced values can still be one shift if only blanks, marks or misread values lie between them. So they can if the value between could have moved too, because the other copy has the same value beside it, or there's a ditto that could be it on each side.
- If a value is left out and its neighbor is misread, the wrong one of the two may be taken for the one that was left out.
- A value that's missing from the very end of a shifted row counts as left out, and is part of the shift.
- A blank may be taken for the end of the shift if no value beyond it matches. The cells beyond it are then compared where they stand.

### Skipped rows

Rows are paired by likeness, which has limits:

- A skip shows at once, even if further typing may withdraw it. That can happen if an unfinished copy's last rows fit better further down, as with a twin below a misread row, or several marked lines running.
- If each volunteer skips a different one of two similar neighbors, such as a husband and wife, the two that remain are paired and differ cell by cell. No ruling then keeps both people.
- Rows aren't paired by hand. Lookalike rows that each have several mistakes can be paired wrongly, most of all on wide forms where both volunteers skip.
- A row that's typed out of order is two differences, a skip by each volunteer. Settling both for one volunteer charges the other twice.

### Slid columns, or two skips

The files can't always tell columns that have slid by a row from a skip by each volunteer, so there's one simple rule. Take the rows from a skip by one volunteer to the next skip, if that's by the other. They're paired line for line instead if, read that way, they differ in at most two columns, and some other column has at least three distinct readable values in them. A marked or covered cell doesn't differ, and the values of both copies count.

- A slide still shows as two skips if each copy has only two rows from the one skip to the other, even inside a longer slide, since the level rows beside them don't count. So it may if the names slid too, or if a third column has a mistake in those rows.
- A slide that runs to the last row typed can show as one skip until that copy goes on or is finished.
- Two real skips can be taken for a slide if marks hide most of the rows between them.

### The agreed text

On the Pages screen, `w` replaces review/status.csv and review/agreed.csv. Both are CSV in UTF-8, and have the pages in order of name. A page's status is the first of these that applies:

| Status | Means |
|-|-|
| `one copy` | Only one volunteer has typed it. |
| `other header` | Either copy's header isn't the archive's. That's the commonest one, or on a tie the first volunteer's by name. |
| `unfinished` | Either copy is. |
| `3 open` | It has that many open differences. |
| `extra column` | Its agreed text would have an entry beyond the header's last column. |
| `ready` | Its rows are in agreed.csv. |

Each row has its page, every column, and a basis. That's `agreed` for a line with no difference, `one copy` for a row that only one volunteer typed, and otherwise `settled`.

- Where the copies match, it has copy 1's entry. A settled cell has what you chose or typed. A third volunteer's copy adds nothing.
- Dittos are spelled out. One that matches a spelled-out entry is written as that entry, and one that you chose as what it stands for. A pair of dittos follows what's written on the line above, and so does one in a skipped row, or one that a shift put in. A ditto with nothing to stand for is written as typed.
- A skipped row is written if the copy that has it was ruled right, and left out if the other was.
- A shifted row has the columns of the copy that was ruled right, and each moved value that's a difference follows its own ruling.
- `[illegible]` stands for a cell, a row or a shift that you ruled illegible, for any mark that's left, and for a cell that lies after the closing mark in every copy that has the row.

Saving is refused while the folder, a volunteer's file or the decisions can't be read, or if the decisions have changed since the screen read them. With any other problem it saves, and the screen gives a warning.

It has some limits:

- Entries aren't altered for spreadsheets, which take one that begins with `=` for a formula.
- Neither file is ever half written, and neither is replaced until both are on the disk. But a crash or a disk error in that last moment can leave one old and one new, until the next `w`.

### Rulings and changing files

A ruling is saved with a checksum of each row that its page had then, and its rows are followed from there. So it stays with its own line as others are typed, corrected or put back, even if they read the same.

- If neither copy can show which row it was about, the difference is open again, since rule 3 in NOTES.md outranks rule 6. That happens when one of two identical neighbors is taken out, and may when rows are reordered.
- Taking a row out and typing an identical one elsewhere looks just like moving it, so its ruling may go with it.
- A ruling from an earlier version has no checksums until the next decision is saved. It's left open if a row above reads the same and its line may have been corrected. Earlier versions can't read what this one saves.

### Known faults

- A ruling that's made while the archive's folder is renamed or away is shown as saved, but goes into a new folder under the old name, and the earlier rulings show as open. That breaks rule 6. So make none while the screen says `Not up to date`.
- If pages.csv lists a page twice, and its last row has `"` for the hand, it takes the hand of the page before, and not of the row above. So do the dittos below it.
- A volunteer who misreads a cell in a column that their partner slid is told to keep that column level, though they did.
- A header that's repeated inside a file is read as a row of a page called `page`. If both volunteers have one, it's confirmed and written to agreed.csv, with no warning.

### Other limits

- A line break in a quoted cell cuts its row short, and the rest begins a page of its own. No problem is reported.
- A file whose lines end in a lone carriage return has no rows. The Files screen says only that its last line is waiting.
- Other ways to mark an entry, such as `[illeg.]` or a full-width `？`, are values, and are confirmed if both volunteers typed them.
- A stray copy of a file, such as `ada - Copy.csv`, is another volunteer. So Ada can be compared with herself, and her pages written as `agreed`.
- Renaming a volunteer's file, even from ben.csv to Ben.csv, reopens all of their rulings without saying why. The next `w` then leaves those pages out.
- Until a page has a ruling, a longer third copy replaces one of its two, whose differences then can't be settled or charged. Once it has one, even on a row with a mistyped page name, a real copy that arrives later is kept out. The only warning is that the page has three copies.
- A skipped row can't be given a typed reading, so a marked entry in it is written as `[illegible]`, however well you can read it.
- One shift can be charged again for each ditto below it, if the other copy spells those entries out.
- One case between another pair of volunteers, in the same hand, can turn all of a volunteer's recurring slips into hard handwriting.
- On a narrow terminal, a wide skipped row is cut off, and no key scrolls it. Long page names are cut short in the lists, even if only their ends differ.
