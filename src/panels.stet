// The panels that go below the tree.
import extra/term_ui as ui
import extra/tui { Run, Style }
import ./app { App, Choice, Trial, Verdict }
import ./effects { Change, Effect }
import ./explanation
import ./flows
import ./forms { Field, Form, label_width, placeholder }
import ./outcome { Outcome }
import ./tree { Id }
import ./tree_view { change_style }
import ./wording { signed }

pub const destination_list = "destinations"

// The room that a winner's or a loser's name needs, with the gaps on either side of it.
const min_name_width = 14

// The rows or the columns that a panel's border takes.
const border = 2

// Beside a form, the line about the total may wrap, so the lists can need a row more than
// elsewhere.
const rows_for_form = 4

// With this many rows, any panel has room to scroll through its winners and losers.
pub const height_for_lists = border + rows_for_form

pub fn show(edit app: App) {
  match app.panel {
    :why => why(app.outcome, app.selected())
    :last_step => {
      step = app.history.last() else panic("this panel only opens after a step")
      effect_panel(step.phrase.heading(), step.phrase.subject, step.effect)
    }
    :net(effect) => effect_panel("Net effect since the plan was opened", "net", effect)
    :preview(preview) => show_preview(edit app, preview.choice)
  }
}

fn show_preview(edit app: App, choice: Choice) {
  match choice {
    :destination(among, position, trial) =>
      app.try_destination(choose_destination(among, position, trial))
    :withdrawal(trial) =>
      effect_panel(trial.step.phrase.question(), trial.step.phrase.subject, trial.step.effect)
    :form(form, verdict) => show_form(edit app, form, verdict)
  }
}

// A title that's too long for the border wraps below it, since its end has a project's terms or a
// move's destination. It may take up to half of the panel, but none of the rows that the children
// need. If that's too few, the border has its start, and it's the middle that's left out.
fn titled_panel(title: Str, rows_needed: Size, children: fn()) {
  ui.with_size((columns, rows) => {
    room = min(max(rows / 2 - 1, 1), max(rows - border - rows_needed, 0))
    fits = tui.display_width("╭ {title} ╮") <= columns
    wrapped = if fits { [] } else { tui.wrap([Run { text: title }], max(columns - border, 1)) }
    ui.panel(if fits or wrapped.size > room { title } else { "" }, height: :fill, () => {
      for runs in wrapped.last_items(room) {
        ui.label(runs.map(run => run.text).join("").trim_end(), Style { bold: true })
      }

      children()
    })
  })
}

fn effect_panel(title: Str, cause: Str, effect: Effect) {
  titled_panel(title, rows_for_lists(effect), () => winners_and_losers(cause, effect))
}

fn why(outcome: Outcome, id: Id) {
  // The id is in the name so that each unit's text starts at the top.
  titled_panel(explanation.heading(outcome, id), 1, () => ui.scroll("why {id}", () => {
    for line in explanation.working(outcome, id) { ui.text(line) }
    for line in flows.inside(outcome, id) + flows.around(outcome, id) {
      ui.text(line, Style { color: :cyan })
    }
  }))
}

// Returns the position of the destination that's selected.
fn choose_destination(among: [Id], tried: Size, trial: Trial) -> Size {
  var position = tried
  titled_panel(
    trial.step.phrase.question(),
    rows_for_lists(trial.step.effect),
    () => ui.row(gap: 2, () => {
      ui.column(width: :percent(25), () => {
        ui.label("Move to", Style { bold: true })
        position = ui.list(destination_list, among.size, position, item => {
          ui.label(trial.outcome.name(among[item]))
        })
      })

      winners_and_losers(trial.step.phrase.subject, trial.step.effect)
    }),
  )

  position
}

// Previews each key that's typed into a field.
fn show_form(edit app: App, form: Form, verdict: Verdict) {
  title = form.title(app.outcome.plan)
  fields = form.fields
  ui.autofocus(fields[0].column.name)
  var typed = copy fields, is_submitted = false
  titled_panel(title, rows_for_form, () => ui.with_size((columns, _) => ui.row(gap: 2, () => {
    ui.scroll(
      "form",
      takes_focus: false,
      width: :fixed(min(form_width(fields), columns / 2)),
      () => {
        for position in 0..typed.size {
          if input(edit typed[position]) { is_submitted = true }
        }
      },
    )

    ui.column(width: :fill, () => match verdict {
      :ready(trial) => winners_and_losers(trial.step.phrase.subject, trial.step.effect)
      :unchanged => ui.text(form.words().while_unchanged)
      :refused(reason) => ui.text("Can't be done: {reason}.", Style { color: :red })
    })

    if fields.find_where(field => ui.has_focus(field.column.name)) is some(position) {
      if ui.is_pressed(:up) { ui.focus(fields[max(position - 1, 0)].column.name) }
      if ui.is_pressed(:down) {
        ui.focus(fields[min(position + 1, fields.size - 1)].column.name)
      }
    }
  })))

  app.retype(typed)
  if is_submitted { app.confirm() }
  if app.panel.form() is none { ui.focus(tree_view.name) }
}

// It grows with the typing, and has room for a gap, the cursor and a scroll bar.
fn form_width(fields: [Field]) -> Size {
  var widest = min_name_width
  for field in fields { widest = max(widest, tui.display_width(field.text)) }
  label_width + widest + 3
}

// Returns true at Enter.
fn input(edit field: Field) -> Bool {
  var is_submitted = false
  ui.row(gap: 1, () => {
    column = field.column
    ui.label(column.name, Style { bold: true }, width: :fixed(label_width))
    is_submitted = ui.text_input(column.name, edit field.text, placeholder: placeholder(column))
  })

  is_submitted
}

// The winners and the losers, side by side, or taking turns in one list if there's no room for two.
fn winners_and_losers(cause: Str, effect: Effect) {
  ui.with_size((columns, _) => {
    if effect.is_empty() { return ui.text("No project's award changes.") }

    if effect.total_gain() != 0 {
      direction = if effect.total_gain() > 0 { "rises" } else { "falls" }
      ui.text("The total awarded {direction} by {effect.total_gain().abs().with_commas()}.")
    }

    ui.row(gap: 2, () => {
      ui.label(effect.winners.size.with_noun("winner"), Style { bold: true }, width: :fill)
      ui.label(effect.losers.size.with_noun("loser"), Style { bold: true }, width: :fill)
    })

    widest_figure = max(figure_width(effect.winners), figure_width(effect.losers))
    has_room_for_two = widest_figure + min_name_width <= columns / 2

    // The cause is in the name so that each one's lists start at the top.
    ui.scroll_list("effects {cause}", max(effect.winners.size, effect.losers.size), item => {
      if has_room_for_two {
        ui.row(gap: 2, () => {
          ui.column(width: :fill, () => change_cell(effect.winners, item))
          ui.column(width: :fill, () => change_cell(effect.losers, item))
        })
      } else {
        change_cell(effect.winners, item)
        change_cell(effect.losers, item)
      }
    })
  })
}

// One for any change in the total, one for the headings, and one to scroll in.
fn rows_for_lists(effect: Effect) -> Size { Int(effect.total_gain() != 0) + 2 }

// The largest change is first.
fn figure_width(changes: [Change]) -> Size { signed((changes.first() else return 0).gain()).size }

fn change_cell(changes: [Change], item: Size) {
  change = changes.get(item) else return
  style = change_style(change.gain())
  ui.row(gap: 1, () => {
    ui.label(signed(change.gain()).pad_start(figure_width(changes)), style)
    ui.text(change.label(), style, width: :fill)
  })
}
