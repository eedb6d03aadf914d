// What several screens draw in the same way.
import extra/term_ui as ui
import extra/tui { Style }
import /src/entry { Tally }

pub const bold = Style { bold: true }
pub const dim = Style { dim: true }
pub const good = Style { color: :green }
pub const doubtful = Style { color: :yellow }
pub const bad = Style { color: :red }

pub fn percent(tally: Tally) -> Text {
  share = tally.agreement() else return "-"
  "{share / 10}.{share % 10}%"
}

pub fn number_column(title: Str) -> ui.TableColumn {
  ui.TableColumn { title, width: :fit, align: :right }
}

// A zero is a faint dot, so that the other numbers stand out.
pub fn count(number: Int) {
  if number == 0 { return ui.label("·", style: dim, align: :right) }
  ui.label("{number}", align: :right)
}

// Takes the place of a list that has nothing in it.
pub fn placeholder(message: Str) {
  ui.column(height: :fill, padding: (2, 1), () => ui.text(message, style: dim))
}
