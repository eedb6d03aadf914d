// The four ways to name a difference. Choose by how long the name has to last.
// - A Place is its position in one report. Patterns and screens use it, and it's never kept.
// - A Subject is what was typed in its rows, which is unique on the page as it stands. The
//   selection goes by it. It can pass to a line that reads the same when a file changes.
// - A Spot adds the rows' positions, which mean something only beside the page's Snapshot.
// - A Bookmark, in bookmark.stet, is a Spot with that Snapshot. Only it can be followed through
//   changes to the files, so use it for whatever is saved, or waits for the coordinator.
import ./difference { Difference, What }
import ./entry { Row }
import ./legacy
import ./lineup { Line }

// The key of a page, and a position among its differences.
pub data Place { page: Text, difference: Size }

pub data Subject {
  // The keys of the two rows, or "" for one that's missing.
  first: Text,
  second: Text,
  // How many earlier lines of the page have a difference, and read just the same.
  repeat: Size,
  column: Size,
  // This tells a shift from the value that it begins with, which has the same column.
  is_moved: Bool = false,
}

pub fn Subject.reads_like(self, other: Subject) -> Bool {
  @column == other.column
    and @is_moved == other.is_moved
    and @first == other.first
    and @second == other.second
}

// The numbers are positions among a copy's rows. A copy that lacks the row has none.
pub data Spot {
  subject: Subject,
  first_row: Size?,
  second_row: Size?,
  // The key of what the cell's ditto stands for. Earlier versions didn't save it.
  ditto: Text? = none,
}

// Names a page's differences from the top down, going by its rows as they were typed.
pub type Namer { first: [Row], second: [Row], repeats: Map<(Text, Text), Size> = Map() }

pub fn Namer.new(first: [Row], second: [Row]) -> Namer { Namer { first, second } }

// Returns the differences that were found on the next line that has any.
pub fn Namer.name(edit self, number: Size, line: Line, found: [What]) -> List<Difference> {
  (first_row, second_row) = (line.position(:first), line.position(:second))
  (first, second) = (row_key(@first, first_row), row_key(@second, second_row))
  repeat = @count_repeat(first, second)

  // Such a line still takes the places of its two omissions among the repeats, or their rulings
  // would pass to a skipped row further down that reads the same.
  if line is :paired(i, j) and legacy.was_two_omissions(@first[i], @second[j]) {
    _ = @count_repeat(first, "")
    _ = @count_repeat("", second)
  }

  found.map(what => Difference {
    line: number,
    what,
    spot: Spot {
      subject: Subject {
        first,
        second,
        repeat,
        column: legacy.subject_column(what),
        is_moved: what.is_moved_value(),
      },
      first_row,
      second_row,
      ditto: what.ditto_key(),
    },
  })
}

// Returns how many lines read this way before this one.
fn Namer.count_repeat(edit self, first: Text, second: Text) -> Size {
  edit count = @repeats.get_or_insert((first, second), 0)
  count += 1
  count - 1
}

fn row_key(rows: [Row], position: Size?) -> Text {
  if position is some(at) { rows[at].map(cell => cell.key).join("\t") } else { "" }
}
