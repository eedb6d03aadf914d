# Reviews

## 2027-01-08, at ef605f9

I drove the built program through a terminal, and tried:
- Tens of thousands of drawn pages with skips, in each mix of dittoed and spelled-out copies, on forms of 3 to 7 columns. One skip on an otherwise faultless page was always one difference.
- About 2,400 drawn pages with shifts, marks, skips and doubled rows in one copy, all settled for the other. The agreed text was always the original. About 2,400 more, with mistakes in both copies and random rulings, caused no panic.
- A file that's cut short, emptied, damaged, doubled and put back while the program runs, and a restart. The ruling came back. Links from review/ to a volunteer's file didn't change it.
- Tiny terminals, command keys in a typed reading, and 2,000 dittoed pages with skips, which start in 3.5 s.

Below, the header is `page,surname,name,relation,sex,age,occupation,birthplace`. Each row begins with `p1,`, and each copy ends with `p1,[end]`. Ada's is copy 1.

### Bugs, worst first

**1. A skip spoils the dittos below it if the partner marked or misread the skipped row.**

    Ada                                  Ben
    Hall,Mary,Wife,F,38,,Kent            Hall,Mary,Wife,F,38,,Kent
    [illegible]
    Dunn,Ruth,Wife,F,37,,Devon           ",Ruth,Wife,F,37,,"
    Dunn,Tom,Son,M,5,Scholar,Devon       ",Tom,Son,M,5,Scholar,"

- Right: 1 open, the omission on line 2. SPEC.md says that one skipped row is one omission and doesn't spoil the rows below it. That's the answer if both spell out, or both ditto.
- Seen: 7 open. Ben's Ruth is paired with `[illegible]`, and Ada's Ruth is called skipped. After `2` for the six cells and `1` for the row, the page is ready. `w` then writes Ruth twice, as `Hall,Ruth,Wife,F,37,,Kent` and `Dunn,Ruth,Wife,F,37,,Devon`, and the illegible line not at all. Of 2,000 drawn pages with such a skip, 1,230 had more than 1 open.
- If Ada's line 2 is `D?nn,John,Head,M,40,Miner,Devon`, the rows pair rightly, but each surname below is a difference: `Dunn` against `" (Hall)`. After `1` for the row, and `t` with `Dunn` for the others as README.md advises, Ben has 3 charges for one skip. README.md gives this half as a limit, but SPEC.md rules it out.

**2. Two neighboring skips can pair faultless dittoed rows with the wrong people.**

    Ada                                  Ben
    Shaw,Louisa,Wife,F,37,,Devon         Shaw,Louisa,Wife,F,37,,Devon
    Shaw,Susan,Daur,F,5,Scholar,Devon
    Marsh,John,Head,M,38,Carter,Kent
    Marsh,Hannah,Wife,F,35,,Kent         ",Hannah,Wife,F,35,,"
    Marsh,Ruth,Daur,F,5,Scholar,Kent     ",Ruth,Daur,F,5,Scholar,"

- Right: 2 open, both skips by Ben (rule 1), as when he spells his rows out.
- Seen: 5 open. Ada is said to have skipped Hannah, Ben's Ruth is paired with Susan, and he's said to have skipped John, Hannah and Ruth. About 1 in 100 drawn pages with two neighboring skips had too many differences.

**3. A reading typed as a ditto charges the volunteer who was right.** Both have `H?ll,Mary,Wife,F,38,,Kent` on line 1. Line 2 is `Hall,Ann,Daur,F,9,Scholar,Kent` for Ada, and the same with `Hull` for Ben. Settle line 1 by `t` with `Hall`, and line 2 by `t` with `"`.

- Right: only Ben is charged. The ditto stands for Hall, and rule 3 says never to charge the one who was right.
- Seen: `w` writes Hall on line 2, yet Ada is charged too. Her practice list says `you typed "Hall" for """`.

**4. A ditto, and a later entry that ends in `"`, swallow the cells between them.** This is the ticket's `Hythe do` with the other ditto. Both typed:

    Hall,Mary,Wife,F,38,,Kent
    ",Ann,Daur,F,9,Scholar,Hythe "
    ",Tom,Son,M,5,Scholar,Kent

- Right: line 2 is Ann Hall, born at `Hythe "`, or else there's a warning. Strict CSV does read the line as one cell, but README.md invites a bare `"`, and `Hythe "` is read as it's typed if no ditto comes before it.
- Seen: 100.0% confirmed, 0 open and ready. `w` writes `,Ann,Daur,F,9,Scholar,Hythe` as the surname of both Ann and Tom, and leaves Ann's other cells blank. If Ada spells out Hall, the line has 7 differences.

**5. A typed ditto is taught as a letter confusion.** Line 1 has the age 38. On line 2, Ada has 36 and Ben 33. Settle that by `t` with `do`.

- Right: `Reread the age column`, since the ticket says that a ditto is never a case of a letter confusion.
- Seen: Ada's practice list says `Watch for "do" typed as "36"`.

### For the owner to decide

These follow from what README.md or NOTES.md says, but could hurt. I saw each of them.

- **A name spelled Do is lost without warning.** If both type `Do,Minh` under `Hall,Mary`, he's written as Hall, `agreed`. Typing `Do` with `t` gives Hall too, so the name can't be entered.
- **Ruling a skipped row out changes the rows below it.** Take bug 1's files, with `Dunn,John,Head,M,40,Miner,Devon` as Ada's line 2. After `2`, Ruth and Tom are written as Hall of Kent, `agreed`, though Ada typed Dunn of Devon. After `i`, those cells are `[illegible]`. This is the open question in NOTES.md.
- **A stray copy of a file is a volunteer.** With `ada.csv` and `ada - Copy.csv`, a page that only Ada typed is 100.0% confirmed and written as `agreed`, with no warning. If Ben typed it too, at the same length, Ada is still compared with herself. His differences don't show, and there's only the warning about three copies.
- **One shift is charged again for each ditto below it.** Ben shifts line 2, and rightly dittos the occupation and birthplace on the next two lines, which Ada spells out. There are 5 open, and settling them for Ada charges him 5 times.
- **A typed ditto can excuse a wrong entry.** Ada has Hull on two lines and Ben has Hall. After `2` on line 1 and `t` with `do` on line 2, Hall is written twice, and Ada is charged once.
