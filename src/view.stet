// What the screen shows, and what each key does.
import extra/term_ui as ui
import extra/tui { Style }
import ./app { App, Choice, Question }
import ./panels
import ./saving { Request }
import ./tree_view

const max_panel_height = 10

// Its headings, and the selected row.
const min_tree_height = 2

// On fewer rows than this, a second row of keys would crowd out the winners and losers.
const short_screen = 12

// Returns what the key asked to have saved, if anything.
pub fn show(edit app: App) -> Request? {
  // A notice lasts until the next key.
  ui.intercept_keys(_ => {
    app.notice = none
    false
  })

  var request: Request? = none
  ui.with_size((_, screen_rows) => {
    headline(app)
    ui.with_size((_, rows) => {
      tree_view.show(edit app)
      ui.column(height: :fixed(panel_height(app, rows)), () => panels.show(edit app))
    })

    if app.panel is :preview(preview) {
      preview_keys(edit app, preview.choice)
    } else {
      request = browsing_keys(edit app)
    }

    key_help(app, screen_rows)
  })

  if app.question is some(question) { request = ask(edit app, question) }
  request
}

// The panel has half of the rows that it shares with the tree, or more if its lists need them.
fn panel_height(app: App, rows: Size) -> Size {
  half = min(rows / 2, max_panel_height)
  if app.panel is :why { return half }

  max(half, min(panels.height_for_lists, rows - min_tree_height))
}

fn key_help(app: App, screen_rows: Size) {
  ui.row(height: if screen_rows < short_screen { :fixed(1) } else { :fit }, gap: 2, () => {
    // A field takes Enter for itself, so the library doesn't list it.
    if app.panel.form() is some(form) { ui.label(form.words().keys) }

    ui.column(width: :fill, () => ui.key_help())
  })
}

fn headline(app: App) {
  if app.notice is some(notice) {
    return ui.text(notice.text, Style {
      color: if notice.is_problem { :red } else { :green },
      bold: true,
    })
  }

  university = app.shown_outcome().university
  var text = "{university.award.with_commas()} of {university.share.with_noun("credit")} awarded"
  if app.has_unsaved() { text.add(" · unsaved") }
  if app.panel is :preview(_) { text.add(" · preview") }
  ui.row(gap: 2, () => {
    ui.label(text, Style { bold: true })
    ui.label("↑↓ select  tab switch pane", Style { dim: true }, align: :right, width: :fill)
  })
}

fn browsing_keys(edit app: App) -> Request? {
  var request: Request? = none
  if ui.is_pressed(:char('m'), help: "move") {
    app.start_move()
    if app.panel is :preview(_) { ui.focus(panels.destination_list) }
  }

  if ui.is_pressed(:char('e'), help: "edit") { app.start_edit() }
  if ui.is_pressed(:char('r'), help: "rename") { app.start_rename() }
  if ui.is_pressed(:char('a'), help: "add") { app.start_addition() }
  if ui.is_pressed(:char('x'), help: "withdraw") { app.start_withdrawal() }
  if ui.is_pressed(:char('u'), help: "undo") { app.undo() }
  if ui.is_pressed(:char('l'), help: "last step") { app.toggle_last_step() }
  if ui.is_pressed(:char('n'), help: "net effect") { app.toggle_net() }
  if ui.is_pressed(:char('s'), help: "save statement") { request = :statement }
  if ui.is_pressed(:char('w'), help: "write plan") { request = :plan }
  if ui.is_pressed(:char('q'), help: "quit") {
    if app.has_unsaved() { app.question = :quit_unsaved } else { ui.quit() }
  }

  request
}

fn preview_keys(edit app: App, choice: Choice) {
  help = match choice {
    :destination(_, _, _) => "move here"
    :withdrawal(_) => "withdraw it"
    :form(_, _) => ""
  }

  if ui.is_pressed(:enter, help: help) { app.confirm() }
  if is_pressed(:escape, "cancel") { app.cancel() }
  if app.panel is not :preview(_) { ui.focus(tree_view.name) }
}

fn ask(edit app: App, question: Question) -> Request? {
  var request: Request? = none
  match question {
    :replace_statement(file_name) => ui.dialog("replace", "Replace the statement?", () => {
      ui.text("{file_name} is already there.")
      if is_answered(edit app, :char('y'), "replace it") { request = :replace_statement }
      _ = is_answered(edit app, :escape, "keep it")
      ui.key_help()
    })
    :quit_unsaved => ui.dialog("quit", "Quit?", () => {
      ui.text("Your steps aren't in the plan's file.")
      if is_answered(edit app, :char('w'), "write them") { request = :plan_and_quit }
      if is_answered(edit app, :char('d'), "discard them") { ui.quit() }
      _ = is_answered(edit app, :escape, "stay")
      ui.key_help()
    })
  }

  request
}

// Any answer closes the question.
fn is_answered(edit app: App, key: tui.Key, help: Str) -> Bool {
  if not is_pressed(key, help) { return false }

  app.question = none
  true
}

fn is_pressed(key: tui.Key, help: Str) -> Bool {
  var is_found = ui.is_pressed(key, help: help)
  if key is :escape {
    ui.on_event(event => {
      if not hides_escape(event) { return false }

      is_found = true
      true
    })
  }

  is_found
}

// The library joins Esc to the keys after it if they begin like an arrow or a terminal's reply. If
// they turn out not to be a special key, the Esc still counts. No such beginning is a command.
fn hides_escape(event: tui.Event) -> Bool {
  match event {
    :key(:char('[' | 'O'), :alt) => true
    :unknown(['\x1b', next, ..]) => next is not '[' | 'O'
    else => false
  }
}
