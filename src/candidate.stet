// The form in which rows are lined up. What a ditto stands for depends on which rows were skipped,
// and that isn't known yet, so a ditto is taken to fit any entry that it could be for.
import ./ditto
import ./entry { Entry, Row, resemble }
import ./mark

pub data Candidate {
  cells: [Entry],
  // Which cells are spelled out, and are like the entry above. It's empty if there's no row above,
  // or the other copy has no ditto to fit them.
  repeats: List<Bool> = [],
}

// Returns one for each of a copy's rows, which are resolved and are all of one width.
pub fn all(rows: [Row], other_copy: [Row]) -> List<Candidate> {
  claim result.size == rows.size

  faces_dittos = ditto.is_used_in(other_copy)
  List.filled_by(rows.size, at => Candidate {
    cells: rows[at],
    repeats: if faces_dittos and at > 0 { repeats_of(rows[at], rows[at - 1]) } else { [] },
  })
}

fn repeats_of(row: [Entry], above: [Entry]) -> List<Bool> {
  last_read = mark.closing_mark(above) else above.size
  List.filled_by(row.size, column => {
    cell = row[column]
    cell.kind is :value and not cell.is_ditto and resemble(cell, above[min(column, last_read)])
  })
}

// Returns whether one cell is a ditto that could be for the other, if a row above was skipped or
// unread.
pub fn may_be_dittoed(first: Candidate, column: Int, second: Candidate, facing: Int) -> Bool {
  second.fits_ditto(facing, first.cells[column]) or first.fits_ditto(column, second.cells[facing])
}

fn Candidate.fits_ditto(self, column: Int, other: Entry) -> Bool {
  other.is_ditto
    and (@repeats.get(column) == true
      or (@cells[column].kind is :value and other.meaning().kind is :unreadable))
}
