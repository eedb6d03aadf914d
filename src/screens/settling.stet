// The keys and the dialog that settle a difference.
import extra/term_ui as ui
import /src/app { App, Draft }
import /src/difference { Side }
import /src/entry { Entry }
import /src/page { Page }
import /src/ruling { Ruling }
import ./widgets

pub fn handle_keys(edit app: App, page: Page, at: Size) {
  found = page.difference(at)
  for (key, side) in [(Char('1'), Side.first), (Char('2'), Side.second)] {
    // A mark isn't a reading, so it can't be the right one.
    is_mark = found.what is :cell(cell) and cell.entry(side).meaning().kind is :unreadable
    if not is_mark and ui.is_pressed(:char(key), help: "is right") {
      app.decide(:settle(page.pairing, page.bookmark(at), :right(side)))
    }
  }

  if found.what is :cell(_) and ui.is_pressed(:char('t'), help: "type it") {
    title = "{page.name()}, line {found.line + 1}, {page.column_of(at)}"
    app.draft = Draft { pairing: page.pairing, bookmark: page.bookmark(at), title }
  }

  if ui.is_pressed(:char('i'), help: "illegible") {
    app.decide(:settle(page.pairing, page.bookmark(at), :illegible))
  }

  if page.rulings[at] is not none and ui.is_pressed(:char('u'), help: "reopen") {
    app.decide(:reopen(page.pairing, page.bookmark(at)))
  }
}

pub fn reading_dialog(edit app: App) {
  var draft = app.draft else return
  var is_done = false
  ui.dialog("reading", copy draft.title, () => {
    ui.text("What does the original say? Leave this empty if the cell is blank.")
    if ui.text_input("reading", edit draft.text) {
      settle_as_typed(edit app, draft)
      is_done = true
    }

    if ui.is_pressed(:escape) { is_done = true }
    ui.label("Enter settles it, and Esc cancels.", style: widgets.dim)
  })

  app.draft = if is_done { none } else { draft }
}

fn settle_as_typed(edit app: App, draft: Draft) {
  typed = Entry(draft.text)
  if typed.is_ditto {
    app.notice = :failed("Not saved: that reading is a ditto. Please spell it out.")
  } else {
    ruling: Ruling = if typed.kind is :unreadable { :illegible } else { :reading(typed.text) }
    app.decide(:settle(draft.pairing, draft.bookmark, ruling))
  }
}

// Says how a difference was settled, or returns none if it's open.
pub fn outcome(page: Page, at: Size) -> Text? {
  match try page.rulings[at] {
    :right(side) => "✓ {page.volunteer(side)} is right"
    :reading(text) => "✓ reads \"{text}\""
    :illegible => "✓ illegible"
  }
}
