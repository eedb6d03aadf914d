// Writes out the agreed text and the pages' statuses as CSV.
import ./agreed
import ./report { Report }

pub fn status_csv(report: Report) -> Text {
  var text = csv_line(["page", "status"])
  for _, page in report.readiness.pages { text.add(csv_line([page.name, page.status.title()])) }
  text
}

pub fn agreed_csv(report: Report) -> Text {
  var text = csv_line([Text("page")] + report.readiness.columns + [Text("basis")])
  for key, page in report.readiness.pages {
    if page.status is not :ready { continue }
    lines = agreed.lines(report.page(key))
    for at, cells in agreed.texts(lines) {
      text.add(csv_line([page.name] + cells + [Text(lines[at].basis().title)]))
    }
  }

  text
}

// The csv library would also quote a cell that begins with a byte-order mark. No cell has a line
// break, since an entry's spacing is tidied.
fn csv_line(cells: [Text]) -> Text { cells.map(cell => quoted(cell)).join(",") + "\n" }

fn quoted(cell: Str) -> Text {
  if cell.has(',') or cell.has('"') { "\"{cell.replace(`"`, `""`)}\"" } else { cell }
}
