// What's been read, and what isn't being compared and why.
import extra/term_ui as ui
import extra/tui { Style }
import /src/report { Report }
import ./widgets

pub fn show(report: Report) {
  var lines = report.problems().map(problem => (problem, widgets.bad))
  for name, volunteer in report.sources.roster.volunteers {
    file = report.sources.transcripts.get(volunteer) else continue  // It's among the problems.
    pages = file.pages.size.with_noun("page", "pages")
    rows = file.pages.map((_, page) => page.rows.size).sum().with_noun("row", "rows")
    summary = "{name} has {rows} on {pages}."
    if file.has_partial_line {
      lines.push(("{summary} Its last line is waiting for a line break.", widgets.doubtful))
    } else {
      lines.push((summary, Style {}))
    }
  }

  for name in report.sources.roster.others {
    lines.push(("{name} is not read, since it isn't a .csv file.", widgets.dim))
  }

  for single in report.paired.waiting {
    lines.push(("{single.page} has only {single.volunteer}'s copy so far.", widgets.dim))
  }

  if lines.is_empty() {
    return widgets.placeholder("There are no .csv files in volunteers/ yet.")
  }

  ui.scroll_list("files", lines.size, at => ui.text(lines[at].0, style: lines[at].1))
}
