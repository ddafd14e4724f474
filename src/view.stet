// What the screen shows, and what each key does.
import extra/term_ui as ui
import extra/tui { Style }
import ./app { App }
import ./tree_view

pub fn show(edit app: App) {
  ui.label(summary(app), Style { bold: true })
  tree_view.show(edit app)
  if ui.is_pressed(:char('q'), help: "quit") { ui.quit() }
  ui.key_help()
}

fn summary(app: App) -> Text {
  university = app.outcome.university
  "{university.award.with_commas()} of {university.share.with_noun("credit")} awarded"
}
