// What's here only because of the rulings that earlier versions saved.
//
// Three of their cases need no code of their own. A Spot with no `ditto` leads to its cell whatever
// the ditto stands for, one with no `is_moved` is about a shift and not its first value, and a
// typed reading that now falls on a shift is written as illegible.
import ./bookmark { Snapshot }
import ./decisions { Decisions, Pairing }
import ./difference { What }
import ./entry { Entry }
import ./mark
import ./naming { Spot, Subject }
import ./outline { Fingerprint, are_alike }
import ./page { Page }
import ./ruling { Ruling }

// The first versions saved each ruling by its subject alone, with no snapshot. None is made today.
pub type Rulings = Map<Pairing, Map<Subject, Ruling>>

pub fn saved_ruling(rulings: Rulings, pairing: Pairing, subject: Subject) -> Ruling? {
  (try rulings.get(pairing)).get(subject)
}

// Returns the one that applies to this difference, if there's one that's surely about it.
pub fn trusted_ruling(rulings: Rulings, pairing: Pairing, now: Snapshot, spot: Spot) -> Ruling? {
  saved = try saved_ruling(rulings, pairing, spot.subject)
  if may_have_lost_a_repeat(now, spot) { none } else { unless_ditto(saved) }
}

// Returns whether a line above this difference may once have read just as it does, and no longer.
// A ruling that was saved by its subject alone could then be that line's.
fn may_have_lost_a_repeat(now: Snapshot, spot: Spot) -> Bool {
  twins_above(now.first, spot.first_row, now.second) > spot.subject.repeat
    or twins_above(now.second, spot.second_row, now.first) > spot.subject.repeat
}

// Twins that are like nothing in the other copy, such as marked lines, aren't counted.
fn twins_above(own: [Fingerprint], row: Size?, other: [Fingerprint]) -> Size {
  at = row else return 0
  if not other.any(theirs => are_alike(theirs, own[at])) { return 0 }
  own[..at].count(above => above == own[at])
}

// Gives a snapshot to each of those rulings that applies to the page as it is now.
pub fn upgrade(page: Page, edit decided: Decisions) {
  older = decided.legacy.get(page.pairing) else return
  if older.is_empty() { return }

  compared = page.comparison
  for at, shown in decided.rulings(page.pairing, compared.snapshot, compared.differences) {
    if shown is some(ruling) and older.has(page.difference(at).spot.subject) {
      decided.apply(:settle(page.pairing, page.bookmark(at), ruling))
    }
  }
}

// A reading could once be typed as a ditto, with or without a snapshot. It settles nothing, since
// it doesn't say which value is right.
pub fn unless_ditto(ruling: Ruling) -> Ruling? {
  if ruling is :reading(text) and Entry(text).is_ditto { none } else { ruling }
}

// The rest of this file keeps a difference's subject as it was in earlier versions. Today's rulings
// are saved by the same subjects, so it has to stay even if no older ruling is left.

// Rulings on shifts were first saved before there was `Shift.widened`, so a shift goes by the
// column at which it was found.
pub fn subject_column(what: What) -> Size {
  if what is :shift(span) { span.start + span.widened_by } else { what.first_column() }
}

// Before a mark covered the rest of its row, each cell after it was a blank that cost as much as a
// wrong value. With about two thirds of a line's cells like that, pairing its rows cost more than
// two skips, so it was listed as two omissions.
pub fn was_two_omissions(first: [Entry], second: [Entry]) -> Bool {
  (first_covered, second_covered) = (count_covered(first, second), count_covered(second, first))
  filled = first.count(cell => cell.kind is not :blank) + first_covered
  3 * (first_covered + second_covered) >= 2 * filled
}

// Counts the cells that `mark.cover` would mark.
pub fn count_covered(row: [Entry], other: [Entry]) -> Size {
  closing = mark.closing_mark(row) else return 0
  other[min(closing + 1, other.size)..].count(cell => cell.kind is not :blank)
}
