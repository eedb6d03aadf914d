// Short ways to write test data.
import ./entry { Entry, Row }

pub fn row(line: Str) -> Row { line.split(',').map(cell => Entry(cell)) }
