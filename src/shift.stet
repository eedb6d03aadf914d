// Spots a row in which one volunteer typed the right values in the wrong columns.
//
// A shift is found from the values that match, so it stops short of any that were misread at its
// ends. It's widened to take those in, in two stages that can't stand in for each other:
// - `find` takes in a value that resembles the one to its side. That's cheap enough to try on every
//   two rows as they're lined up, and it decides which offset wins and where a shift is divided.
// - `Shift.widened` is for rows that have been paired. It weighs whole stretches, so it also
//   reaches a value that resembles nothing, or that lies past a blank or under a closing mark.
import ./entry { Entry, compare, is_blank, resemble }
import ./mark

// How far the second copy's values may be to the right of the first's.
const offsets = [1, -1, 2, -2]

// How badly two entries fit each other. A mark contradicts nothing, so it counts for less.
const wrong_misfit = 2
const marked_misfit = 1

// The columns from `start` up to `end` are out of step, by one of the `offsets`.
pub data Shift {
  start: Size,
  end: Size,
  offset: Int,
  // How many columns `widened` put before its start. Only `legacy.subject_column` reads it.
  widened_by: Size = 0,
}

fn Shift.width(self) -> Int { @end - @start }

pub fn Shift.covers(self, column: Int) -> Bool { @start <= column < @end }

// Returns the second copy's column that goes with this one of the first's. The cells that are
// pushed out at one end go with those that are left empty at the other.
pub fn Shift.counterpart(self, column: Int) -> Int {
  if @covers(column) { @start + (column - @start + @offset).floor_mod(@width()) } else { column }
}

// Returns the second copy's column for the value that the first has in this one. There's none for
// what was left out or put in, or if neither cell has anything that moved.
pub fn Shift.moved_to(self, column: Size, first: [Entry], second: [Entry]) -> Size? {
  other = column + @offset
  if not (@covers(column) and @covers(other)) { return none }

  has_moved = (not is_blank(first, column) and not @matches_only_in_place(column, first, second))
    or (not is_blank(second, other) and not @matches_only_in_place(other, first, second))
  if has_moved { Size(other) } else { none }
}

// A shifted ditto stands for what's above the column where it was typed. So it may match there, and
// match nothing to the side.
fn Shift.matches_only_in_place(self, column: Int, first: [Entry], second: [Entry]) -> Bool {
  cells_match(first, column, second, column)
    and not cells_match(first, column, second, column + @offset)
    and not cells_match(first, column - @offset, second, column)
}

// Returns a row's shifts, from left to right. They end at any value that both copies have in place,
// since a different volunteer may be at fault on each side of it.
pub fn find_each(first: [Entry], second: [Entry]) -> List<Shift> {
  whole = find(first, second) else return []
  for column in whole.start..whole.end {
    if divides_shift(first, second, column, whole.offset) {
      rest = column + 1
      return find_each(first[..column], second[..column])
        + find_each(first[rest..], second[rest..])
          .map(span => Shift { ..span, start: rest + span.start, end: rest + span.end })
    }
  }

  [whole]
}

// Returns whether both copies have this column's value in place. Equal neighbors match in their own
// columns even when they've moved. But then one copy has another of them past an end of their run,
// or there's a ditto at each end that could be one.
fn divides_shift(first: [Entry], second: [Entry], column: Int, offset: Int) -> Bool {
  if not cells_match(first, column, second, column) { return false }

  ends = [end_of_run(first, second, column, offset), end_of_run(second, first, column, -offset)]
  ends.has(:unlike) and not ends.has(:equal)
}

type Likeness = equal | dittoed | unlike

// Follows the cells that match in their own columns and could each have moved to the next. Says how
// like the last of them is to the cell that it would have moved to.
fn end_of_run(row: [Entry], moved: [Entry], start: Int, offset: Int) -> Likeness {
  var at = start
  loop {
    next = at + offset
    found = likeness(row[at], moved.get(next) else return :unlike)
    if found is :unlike or not cells_match(row, next, moved, next) { return found }
    at = next
  }
}

fn likeness(value: Entry, other: Entry) -> Likeness {
  if other.kind is :blank { return :unlike }
  if entries_match(value.meaning(), other.meaning()) { return :equal }
  if value.is_ditto or other.is_ditto { :dittoed } else { :unlike }
}

// Returns the widest span that's out of step, which may hold several shifts.
pub fn find(first: [Entry], second: [Entry]) -> Shift? {
  require first.size == second.size

  // Equal values that have moved two columns also look like fewer that have moved one.
  var widest: Shift? = none
  for offset in offsets {
    found = if offset > 0 {
      moved_right(first, second, offset)
    } else {
      moved_right(second, first, -offset)
    }

    if found is some(span) and span.width() > (widest?.width() else 0) {
      widest = Shift { ..span, offset }
    }
  }

  widest
}

// Looks for values of `row` that `moved` has `offset` columns further right.
fn moved_right(row: [Entry], moved: [Entry], offset: Int) -> Shift? {
  var runs = List<Run>()
  for first in 0..row.size - offset {
    if moved_run(row, moved, first, offset) is some(last) { runs.push(Run { first, last }) }
  }

  furthest = try runs.max_by(run => run.last)

  // Any two dittos match, which shows no move if this one fits where it is.
  if runs.all(run => is_ditto_in_place(row, moved, run.first, offset)) { return none }

  // One value may match its neighbor by chance, unless it has changed places with a blank.
  if runs is [only]
      and not (moved[only.first].kind is :blank and row[only.last + offset].kind is :blank) {
    return none
  }

  // If as many values have stayed as have moved, the row fits no better for being shifted.
  span = Shift { start: runs[0].first, end: furthest.last + offset + 1, offset }
  if count_stayed(span, runs, row, moved) >= runs.size { return none }

  with_misspelled_ends(span, row, moved)
}

// The first and last columns of one value that has moved, or of equal ones that moved together.
// Such a run shows that it has moved only at its ends, so it counts as one value.
data Run { first: Int, last: Int }

// Returns the last column of the run that begins at `start`, if one does.
fn moved_run(row: [Entry], moved: [Entry], start: Int, offset: Int) -> Int? {
  var at = start
  while at + offset < row.size and entries_match(row[at], moved[at + offset]) {
    // This is inside the loop because few cells get so far, and lining up tries them all.
    if at == start and entries_match(row[at], moved[at]) { return none }
    if not entries_match(row[at + offset], moved[at + offset]) { return at }
    at += offset
  }

  none
}

fn is_ditto_in_place(row: [Entry], moved: [Entry], column: Int, offset: Int) -> Bool {
  row[column].is_ditto and moved[column + offset].is_ditto and resemble(row[column], moved[column])
}

// Counts the values that match in their own columns. Each of a run's values but the first does that
// though it has moved, so those are left out.
fn count_stayed(span: Shift, runs: [Run], row: [Entry], moved: [Entry]) -> Int {
  var in_place = 0
  for at in span.start..span.end {
    if entries_match(row[at], moved[at]) { in_place += 1 }
  }

  in_place - runs.sum(run => (run.last - run.first) / span.offset)
}

// Takes in each value at either end that's like the one to its side, and unlike the one that it
// faces.
fn with_misspelled_ends(span: Shift, row: [Entry], moved: [Entry]) -> Shift {
  var start = span.start, end = span.end
  while start > 0
      and resemble(row[start - 1], moved[start - 1 + span.offset])
      and not resemble(row[start - 1], moved[start - 1]) {
    start -= 1
  }

  while end < row.size
      and resemble(row[end - span.offset], moved[end])
      and not resemble(row[end], moved[end]) {
    end += 1
  }

  Shift { ..span, start, end }
}

// Takes in the misread or marked values at either end, as far as a blank, if the rows fit better
// that way. A closing mark mustn't have covered any of their cells yet, since it may have moved.
pub fn Shift.widened(self, first: [Entry], second: [Entry]) -> Shift {
  (row, moved) = if @offset > 0 { (first, second) } else { (second, first) }
  start = widest_start(row, moved, @start, @offset.abs())
  Shift {
    ..self,
    start,
    end: widest_end(row, moved, @end, @offset.abs()),
    widened_by: @start - start,
  }
}

fn widest_start(row: [Entry], moved: [Entry], start: Size, offset: Size) -> Size {
  var widest = start, gain = misfit_alone(moved, start, offset), most = 0
  for column in reverse 0..start {
    if cells_match(row, column, moved, column) { break }
    gain += misfit(row, column, moved, column) - misfit(row, column, moved, column + offset)
    if gain > most and misfit_alone(moved, column, offset) == 0 { (widest, most) = (column, gain) }
  }

  widest
}

fn widest_end(row: [Entry], moved: [Entry], end: Size, offset: Size) -> Size {
  past_both = max(row.size, moved.size) + offset
  var widest = end, gain = misfit_alone(row, end - offset, offset), most = 0
  for column in end..past_both {
    if cells_match(row, column, moved, column) { break }
    gain += misfit(row, column, moved, column) - misfit(row, column - offset, moved, column)
    if gain > most and misfit_alone(row, column + 1 - offset, offset) == 0 {
      (widest, most) = (column + 1, gain)
    }
  }

  // The cells that a moved mark covers have moved with it.
  has_mark = [row, moved].any(cells => mark.closing_mark(cells) is some(at) and at < widest)
  if has_mark { past_both } else { widest }
}

fn misfit(row: [Entry], column: Size, other: [Entry], facing: Size) -> Int {
  ours = mark.entry_at(row, column, other, facing)
  theirs = mark.entry_at(other, facing, row, column)
  match compare(ours, theirs) {
    :different => wrong_misfit
    :unreadable => if ours.meaning().kind == theirs.meaning().kind { 0 } else { marked_misfit }
    :confirmed | :empty => 0
  }
}

// An entry that was put in or left out counts as a wrong value, even if it's a mark.
fn misfit_alone(row: [Entry], start: Size, count: Size) -> Int {
  List.filled_by(count, at => if is_blank(row, start + at) { 0 } else { wrong_misfit }).sum()
}

// Both are the same readable value, or they're dittos that match.
inline fn entries_match(first: Entry, second: Entry) -> Bool {
  compare(first, second) is :confirmed
}

// The same, for two cells that may be past the ends of their rows.
fn cells_match(first: [Entry], column: Int, second: [Entry], other: Int) -> Bool {
  first.get(column) is some(ours)
    and second.get(other) is some(theirs)
    and entries_match(ours, theirs)
}
