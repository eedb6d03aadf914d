# Census Double Entry Watch

Two volunteers type each census page. This full-screen terminal program follows their files as they grow, lines up the two copies, and separates hard handwriting from skipped rows and recurring slips.

    stet build
    tmp/main sample

While it runs, `sed -i 3d sample/volunteers/ada.csv` in another terminal makes Ada skip a row.

## The archive's folder

    volunteers/NAME.csv         what each volunteer has typed
    pages.csv                   optional: "page,hand", for whose handwriting each page is in
    review/decisions.json       saved by the program at each ruling or acknowledgment
    review/practice/NAME.txt    saved by the program when you ask

A volunteer's file is CSV in UTF-8, with one row on each line. Its first column is `page`. The others are up to you, but have to be the same for everyone.

    page,surname,name,age
    f001,Turner,John,41
    f001,Turner,Han?ah,38
    f001,[end]

An entry is marked unreadable by a `?` anywhere in it, or by `[unreadable]` or `[illegible]`. A page is finished at `[end]`, or when the file goes on to another page. Until then, rows that are missing from its end aren't omissions.

## A line that can't be read

When the last thing typed in a row is marked unreadable, the mark also covers each later cell in which the other copy has something. So `f001,[illegible]` stands for a whole line, and `f001,Turner,?` for all of it but the surname. Trailing separators make no difference.

A covered cell is shown as `(?)`, and counts as marked unreadable in lining up, agreement, ranking, settling and charges. Two blanks still count for nothing, and a blank before the row's last entry is still a blank.

A mark can't say how far it reaches, so the rule has limits:

- Any mark counts, even `Han?ah`. If it's the last thing typed, a later cell that was forgotten or really is blank is covered too, and isn't charged. If anything is typed after it, it covers nothing.
- If the values before the mark are in the wrong columns, that shift is still one difference, and can be charged. It takes in any marked or covered cell that they belong in.
- A mark never reaches past its own row, so each unreadable line needs one.
- If a marked row fits two neighboring lines equally well, and the other of them was skipped, it goes with the earlier one. The omission may then be shown one line too low.
- If the partner skipped a row, the files can't always show which. A row of theirs that differs from the mark's neighbor by only one wrong cell or a few slips, as a twin's might, is taken for that neighbor, and the marked line is called skipped. A row that differs more goes with the mark.
- If the partner skips a marked line, and its typist skips the line beside it, the two that remain are usually paired.
- Near a skipped row, a marked line goes with one that the partner marked too, sooner than with a readable neighbor. If the two marks were really for different lines, a row beside them may be paired wrongly.

## Screens and keys

Tab, Left and Right change the screen, Up and Down select, and `q` quits.

| Screen | Shows | Keys |
|-|-|-|
| Pages | The ranking for a third reading, with the open differences by cause | Enter opens the differences |
| Agreement | Graphs by column, volunteer and original hand | |
| Patterns | Recurring letter confusions and shifted columns | Enter opens the cases, `a` acknowledges, `u` undoes that |
| Volunteers | Settled errors, and a practice list | `s` saves the list, `S` saves everyone's, `j` and `k` scroll it |
| Files | Damaged files, and pages that have only one copy | |

To settle a difference, press `1` or `2` for the copy that's right, `t` to type what the original says, or `i` if it's illegible. `u` reopens it, and Esc goes back.

## What's proved

- If two finished copies are the same except for one skipped row, they're lined up with exactly one gap, and every other row is paired with its equal. A page has exactly as many omissions as lines that were found missing.
- Lining up any two copies uses each of their rows once.
- A difference that has no ruling is charged to nobody. A page adds no more to a volunteer's charges than it has rulings, and with no rulings there are no mistakes to practice. Nobody is charged if they were ruled right or marked the entry unreadable, or if it was ruled illegible.
- A decision settles or reopens only the difference that it names, and acknowledging a pattern settles none. If saving a decision fails, the report isn't changed.
- Two entries are confirmed exactly when both are readable values that match. An entry with a `?` is always unreadable, and counting a pair that has an unreadable entry confirms nothing.
- Covering one row against another marks exactly the cells that the rule for an unreadable line names, and leaves the others as they were.

## What's only tested

Lining up copies that are unfinished or have other mistakes too, and telling a skipped row from one that hasn't been reached. That a marked line finds its partner, and that its covered cells reach the figures and the charges. Reading the files, recognizing the other marks, finding shifts and confusions, adding up the totals, ranking, and the screens. Rulings staying with their rows as files change, and surviving a power cut or a second coordinator.

The runtime enforces that nothing is written outside review/.
