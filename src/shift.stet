// Spots a row in which one volunteer typed the right values in the wrong columns.
import ./entry { Entry, compare, resemble }

// How far the second copy's values may be to the right of the first's.
const offsets = [1, -1, 2, -2]

// The columns from `start` up to `end` are out of step, by one of the `offsets`.
pub data Shift { start: Size, end: Size, offset: Int }

fn Shift.width(self) -> Int { @end - @start }

pub fn Shift.covers(self, column: Int) -> Bool { @start <= column < @end }

// Returns the second copy's column that goes with this one of the first's. The cells that are
// pushed out at one end go with those that are left empty at the other.
pub fn Shift.counterpart(self, column: Int) -> Int {
  if @covers(column) { @start + (column - @start + @offset).floor_mod(@width()) } else { column }
}

// Returns the second copy's column for the value that the first has in this one. There's none for
// what was left out or put in, or if neither cell has anything that moved.
pub fn Shift.moved_to(self, column: Size, first: [Entry], second: [Entry]) -> Size? {
  other = column + @offset
  if not (@covers(column) and @covers(other)) { return none }

  has_moved = (first[column].kind is not :blank and not @has_stayed(column, first, second))
    or (second[other].kind is not :blank and not @has_stayed(other, first, second))
  if has_moved { Size(other) } else { none }
}

// A volunteer may get back in step and then shift again, which is all one shift. The values in
// between agree where they are, and with nothing to the side.
fn Shift.has_stayed(self, column: Int, first: [Entry], second: [Entry]) -> Bool {
  agree(first, column, second, column)
    and not agree(first, column, second, column + @offset)
    and not agree(first, column - @offset, second, column)
}

fn agree(first: [Entry], column: Int, second: [Entry], other: Int) -> Bool {
  first.get(column) is some(ours) and second.get(other) is some(theirs) and is_same(ours, theirs)
}

pub fn find(first: [Entry], second: [Entry]) -> Shift? {
  require first.size == second.size

  // Equal values that have moved two columns also look like fewer that have moved one.
  var widest: Shift? = none
  for offset in offsets {
    found = if offset > 0 {
      moved_right(first, second, offset)
    } else {
      moved_right(second, first, -offset)
    }

    if found is some(span) and span.width() > (widest?.width() else 0) {
      widest = Shift { ..span, offset }
    }
  }

  widest
}

// Looks for values of `row` that `moved` has `offset` columns further right.
fn moved_right(row: [Entry], moved: [Entry], offset: Int) -> Shift? {
  var count = 0, low = 0, high = 0, repeats = 0
  for at in 0..row.size - offset {
    last = moved_run(row, moved, at, offset) else continue
    if count == 0 { low = at }
    high = max(high, last)
    count += 1
    repeats += (last - at) / offset
  }

  if count == 0 { return none }

  // One value may match its neighbor by chance, unless it has changed places with a blank.
  if count == 1 and not (moved[low].kind is :blank and row[high + offset].kind is :blank) {
    return none
  }

  var in_place = 0
  for at in low..=high + offset {
    if is_same(row[at], moved[at]) { in_place += 1 }
  }

  if in_place - repeats >= count { return none }

  // A value at either end may have been misspelled as well as moved.
  while low > 0
      and resemble(row[low - 1], moved[low - 1 + offset])
      and not resemble(row[low - 1], moved[low - 1]) {
    low -= 1
  }

  while high + 1 + offset < row.size
      and resemble(row[high + 1], moved[high + 1 + offset])
      and not resemble(row[high + 1 + offset], moved[high + 1 + offset]) {
    high += 1
  }

  Shift { start: low, end: high + offset + 1, offset }
}

// A run of equal values shows that it has moved only at its ends, so it counts as one value.
// Returns its last column, if such a run begins at `start`.
fn moved_run(row: [Entry], moved: [Entry], start: Int, offset: Int) -> Int? {
  if is_same(row[start], moved[start]) { return none }

  var at = start
  while at + offset < row.size and is_same(row[at], moved[at + offset]) {
    if not is_same(row[at], row[at + offset]) { return at }
    at += offset
  }

  none
}

fn is_same(first: Entry, second: Entry) -> Bool { compare(first, second) is :confirmed }
