# Reviews

## 2027-01-08, at ef605f9

I drove the built program through a terminal, and tried:
- Tens of thousands of drawn pages with skips, in each mix of dittoed and spelled-out copies, on forms of 3 to 7 columns. One skip on an otherwise faultless page was always one difference.
- About 2,400 drawn pages with shifts, marks, skips and doubled rows in one copy, all settled for the other. The agreed text was always the original. About 2,400 more, with mistakes in both copies and random rulings, caused no panic.
- A file that's cut short, emptied, damaged, doubled and put back while the program runs, and a restart. The ruling came back. Links from review/ to a volunteer's file didn't change it.
- Tiny terminals, command keys in a typed reading, and 2,000 dittoed pages with skips, which start in 3.5 s.

Below, the header is `page,surname,name,relation,sex,age,occupation,birthplace`. Each row begins with `p1,`, and each copy ends with `p1,[end]`. Ada's is copy 1.

### Bugs, worst first

All five have since been fixed.

**1. A skip spoils the dittos below it if the partner marked or misread the skipped row.**

    Ada                                  Ben
    Hall,Mary,Wife,F,38,,Kent            Hall,Mary,Wife,F,38,,Kent
    [illegible]
    Dunn,Ruth,Wife,F,37,,Devon           ",Ruth,Wife,F,37,,"
    Dunn,Tom,Son,M,5,Scholar,Devon       ",Tom,Son,M,5,Scholar,"

- Right: 1 open, the omission on line 2. SPEC.md says that one skipped row is one omission and doesn't spoil the rows below it. That's the answer if both spell out, or both ditto.
- Seen: 7 open. Ben's Ruth is paired with `[illegible]`, and Ada's Ruth is called skipped. After `2` for the six cells and `1` for the row, the page is ready. `w` then writes Ruth twice, as `Hall,Ruth,Wife,F,37,,Kent` and `Dunn,Ruth,Wife,F,37,,Devon`, and the illegible line not at all. Of 2,000 drawn pages with such a skip, 1,230 had more than 1 open.
- If Ada's line 2 is `D?nn,John,Head,M,40,Miner,Devon`, the rows pair rightly, but each surname below is a difference: `Dunn` against `" (Hall)`. After `1` for the row, and `t` with `Dunn` for the others as README.md advises, Ben has 3 charges for one skip. README.md gives this half as a limit, but SPEC.md rules it out.

**2. Two neighboring skips can pair faultless dittoed rows with the wrong people.**

    Ada                                  Ben
    Shaw,Louisa,Wife,F,37,,Devon         Shaw,Louisa,Wife,F,37,,Devon
    Shaw,Susan,Daur,F,5,Scholar,Devon
    Marsh,John,Head,M,38,Carter,Kent
    Marsh,Hannah,Wife,F,35,,Kent         ",Hannah,Wife,F,35,,"
    Marsh,Ruth,Daur,F,5,Scholar,Kent     ",Ruth,Daur,F,5,Scholar,"

- Right: 2 open, both skips by Ben (rule 1), as when he spells his rows out.
- Seen: 5 open. Ada is said to have skipped Hannah, Ben's Ruth is paired with Susan, and he's said to have skipped John, Hannah and Ruth. About 1 in 100 drawn pages with two neighboring skips had too many differences.

**3. A reading typed as a ditto charges the volunteer who was right.** Both have `H?ll,Mary,Wife,F,38,,Kent` on line 1. Line 2 is `Hall,Ann,Daur,F,9,Scholar,Kent` for Ada, and the same with `Hull` for Ben. Settle line 1 by `t` with `Hall`, and line 2 by `t` with `"`.

- Right: only Ben is charged. The ditto stands for Hall, and rule 3 says never to charge the one who was right.
- Seen: `w` writes Hall on line 2, yet Ada is charged too. Her practice list says `you typed "Hall" for """`.

**4. A ditto, and a later entry that ends in `"`, swallow the cells between them.** This is the ticket's `Hythe do` with the other ditto. Both typed:

    Hall,Mary,Wife,F,38,,Kent
    ",Ann,Daur,F,9,Scholar,Hythe "
    ",Tom,Son,M,5,Scholar,Kent

- Right: line 2 is Ann Hall, born at `Hythe "`, or else there's a warning. Strict CSV does read the line as one cell, but README.md invites a bare `"`, and `Hythe "` is read as it's typed if no ditto comes before it.
- Seen: 100.0% confirmed, 0 open and ready. `w` writes `,Ann,Daur,F,9,Scholar,Hythe` as the surname of both Ann and Tom, and leaves Ann's other cells blank. If Ada spells out Hall, the line has 7 differences.

**5. A typed ditto is taught as a letter confusion.** Line 1 has the age 38. On line 2, Ada has 36 and Ben 33. Settle that by `t` with `do`.

- Right: `Reread the age column`, since the ticket says that a ditto is never a case of a letter confusion.
- Seen: Ada's practice list says `Watch for "do" typed as "36"`.

### For the owner to decide

These follow from what README.md or NOTES.md says, but could hurt. I saw each of them.

- **A name spelled Do is lost without warning.** If both type `Do,Minh` under `Hall,Mary`, he's written as Hall, `agreed`. Typing `Do` with `t` gives Hall too, so the name can't be entered.
- **Ruling a skipped row out changes the rows below it.** Take bug 1's files, with `Dunn,John,Head,M,40,Miner,Devon` as Ada's line 2. After `2`, Ruth and Tom are written as Hall of Kent, `agreed`, though Ada typed Dunn of Devon. After `i`, those cells are `[illegible]`. This is the open question in NOTES.md.
- **A stray copy of a file is a volunteer.** With `ada.csv` and `ada - Copy.csv`, a page that only Ada typed is 100.0% confirmed and written as `agreed`, with no warning. If Ben typed it too, at the same length, Ada is still compared with herself. His differences don't show, and there's only the warning about three copies.
- **One shift is charged again for each ditto below it.** Ben shifts line 2, and rightly dittos the occupation and birthplace on the next two lines, which Ada spells out. There are 5 open, and settling them for Ada charges him 5 times.
- **A typed ditto can excuse a wrong entry.** Ada has Hull on two lines and Ben has Hall. After `2` on line 1 and `t` with `do` on line 2, Hall is written twice, and Ada is charged once.

## 2027-01-08, at 28bd2bd

The review above was mostly of dittos, so this one has none but in pages.csv. I drove the built program through a terminal, and tried:
- 3,000 drawn pages on forms of 4 to 13 columns, many with mistakes by both volunteers in one row, each settled through the keys as its original reads. With a shift, a skip or a slide beside the misreadings, 1,199 of 1,200 pages of 7 or 13 columns were written as the original. With 4 columns it was 542 of 600, and the failures that I read were rows paired wrongly or not at all. For two shifts in a row, see bug 1.
- Correcting both files of 600 settled pages. 17 then had a difference open. The 8 that I read had doubled rows or neighboring skips.
- Two coordinators at once, pasted text, a row that changes while its reading is typed, odd file names, control characters, and an archive reached through a link. These held.
- 2,000 pages with 34,000 saved rulings: 1.4 s to start, 0.1 s for a ruling and 0.5 s for `w`.

Headers and rows are as above, unless a case gives its own.

### Bugs, worst first

The first two have since been fixed.

**1. If each volunteer misplaces a different value in one row, no key can settle it truly.** The header is `page,name,male age,female age,occupation,county,parish,infirmity`. Ada put Ann's age among the men's, and Ben put her county under parish:

    Original  Ann,,9,Scholar,Kent
    Ada       Ann,9,,Scholar,Kent
    Ben       Ann,,9,Scholar,,Kent

- Right: the age can be settled for Ben and the county for Ada, so that the original is written and both are charged.
- Seen: 1 open, a shift from male age to parish, with no `t`. `1` writes Ada's wrong row as `settled` and charges only Ben. `2` writes Ben's and charges only Ada. `i` writes five `[illegible]`, one over the Scholar that both typed. Of 200 drawn pages of 13 columns with such a row, 42 were written wrongly.

**2. A mark or a slip between two shifts is compared with the wrong column, and charged.** The header is bug 1's, and Ada is right:

    Ada  Tom,9,,Scholar,Kent,Hythe
    Ben  Tom,,9,Scholar,K?nt,,Hythe

- Right: besides the shifting, one difference, `Kent` against `K?nt`, with no charge (rule 11). NOTES.md says that values that agree in place between two shifts haven't moved.
- Seen: the shift, `Scholar` against `K?nt` under occupation, and `Kent` against `(blank)` under county. After `1` on each, Ben is charged for the cell that he marked: `county: you typed "" for "Kent"`. With `Kant` for `K?nt`, he's also told `occupation: you typed "Kant" for "Scholar"`, though he typed Scholar there.
- With `Kent` for `K?nt`, no shift is seen at all. There are four one-off differences and no pattern, though each value has changed places with a blank.

**3. A ruling that's made while the archive's folder is away is shown as saved, but isn't in the archive.** Ben has Marv for Mary, and Tim for Tom. Press `1` on Marv. Rename the archive's folder, wait for `Not up to date`, and press `1` on Tim.

- Right: `Not saved`, and Marv stays settled (rule 6).
- Seen: Tim shows `✓ ada is right`, and Marv is open again. A new folder has appeared under the old name, with only review/decisions.json. After a restart on the real archive, Marv is settled and Tim is open.

**4. A `"` in pages.csv can give pages to the wrong hand.** Here p2 is listed twice, since it spans two parishes:

    page,parish,hand
    p1,Hythe,Moss
    p2,Hythe,Reed
    p2,Deal,"
    p3,Deal,"

- Right: p2 and p3 are Reed's. NOTES.md says that a lone `"` is the hand above.
- Seen: all three are Moss's, with no problem reported. Reed isn't in the graphs, and his pages' differences lower Moss's bar.

**5. A volunteer is told to practice their partner's slide.** Four sons, each like `Hall,John,Son,M,28,Miner,Kent`, are aged 28, 19, 17 and 15. Ada misreads 28 as 23. Ben skips that cell, so his ages are 19, 17, 15 and a blank. Settle line 1 by `t` with `28`, and the rest by `1`.

- Right: Ada's list says `Watch for "8" typed as "3"`.
- Seen: it says `Keep the age column level with its rows`, which she did.

**6. A repeated header is written as a person.** Each volunteer's file is two batches joined together, so the header comes again between p1 and p2.

- Right: 2 pages, and the second header is passed over or reported.
- Seen: 3 pages are ready, and the header's 7 cells count as confirmed. `w` gives no warning, and agreed.csv ends with `page,surname,name,relation,sex,age,occupation,birthplace,agreed`.

### For the owner to decide

README.md and NOTES.md allow these, but they could hurt. I saw each of them.

- **Two neighboring skips lose a person.** Ada skips Mary, and Ben skips `Hall,John,Head,M,40,Miner,Kent` just above her. Husband and wife count as similar neighbors, so there are five one-off differences and no skip. No ruling keeps both. After `1` on each, the page is written without Mary, Ben has five charges, and Ada has none.
- **A skipped row can't be given a third reading.** If only Ada has Ann's row, and she typed `An?`, there's no `t`. The name is written as `[illegible]`, however well you can read it.
- **A line break in a quoted cell cuts its row short, and no problem is reported.** A spreadsheet saves one that way. If both break `"Farmer of 20 acres employing 2 men"` after `acres`, the row is written as `agreed` without the rest of the occupation or the birthplace, and there's a page called `employing 2 men"`. Rows below it with a blank page go to that page.
- **Ruling out a stray row keeps the real copy out.** Cora types `p1` for `p11` on one row, before Ben begins p1. After you rule her row out, Ada stays paired with Cora when Ben's copy arrives. There's only the warning about three copies.
- **A third copy can close a page's differences.** Ben has a skip and a wrong age, both open. When Cora types the page as Ada did, her longer copy replaces his. The page is ready and all `agreed`, with that same warning, and his differences can't be settled or charged.
- **One case turns a slip into hard handwriting.** Ben's ten cases of n for u are a typing slip, with a need of 10. After one case between Cora and Dev in the same hand, all are put down to the hand, and Ben's page needs 30.
- **Renaming ben.csv to Ben.csv reopens all of his rulings,** and nothing says why. The next `w` drops those pages from agreed.csv.
- **Some marks are confirmed as values:** `[illeg.]`, and a full-width `？`, if both typed them.
- **A file whose lines end in a lone carriage return has no rows,** and isn't a problem. Files says only that its last line is waiting.
- **A wide skipped row has to be ruled on half unseen.** On a terminal 80 wide, its 13 columns are cut off in the seventh, and no key scrolls them. Page names such as `RG11/1009 folio 112 page 13` are cut before the part that tells them apart in the ranking.
