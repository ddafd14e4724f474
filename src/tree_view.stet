// The tree, as a table with a row for each unit.
import extra/term_ui as ui
import extra/tui { Run, Style }
import ./allocation { Account }
import ./app { App }
import ./outline { Row }
import ./wording { signed }

pub const name = "tree"

const passed_style = Style { color: :yellow }
const received_style = Style { color: :cyan }

pub fn change_style(gain: Int) -> Style {
  Style { color: if gain > 0 { :green } else { :red } }
}

table Column | title: Str {
  unit       | "Faculty, lab or project"
  weight     | "Weight"
  request    | "Request"
  share      | "Share"
  flow       | "Flow"
  award      | "Award"
  change     | "Change"
  bar        | "█ kept ▓ received ░ passed on"
}

const bar_width = 30
const name_width = 24

pub fn show(edit app: App) {
  ui.with_size((screen_width, _) => {
    columns = columns_that_fit(app, screen_width)
    headings = columns.map(column => ui.TableColumn {
      title: column.title,
      width: if column is :unit { :fill } else { :fixed(width_of(column, app)) },
      align: if column is :unit | :bar { :left } else { :right },
    })

    app.select_row(ui.table_list(name, headings, app.rows.size, app.selected_row, (row, column) => {
      show_cell(app, app.rows[row], columns[column])
    }))
  })
}

// A number is never cut short to make room. The columns that matter least are left out instead.
fn columns_that_fit(app: App, screen_width: Size) -> List<Column> {
  var columns = copy Column.all[..]
  if app.shown_effect() is none { columns.retain(column => column != :change) }

  for spare in [Column.bar, :weight, :request, :share, :flow, :change] {
    if columns.sum(column => width_of(column, app) + 1) <= screen_width { break }
    columns.retain(column => column != spare)
  }

  columns
}

fn width_of(column: Column, app: App) -> Size {
  outcome = app.shown_outcome()
  credits = outcome.plan.credits
  widest = match column {
    :unit => return name_width
    :bar => return bar_width
    :weight => outcome.largest_weight.with_commas()
    :request => outcome.university.node.requested.with_commas()
    :share | :award => credits.with_commas()
    :flow => signed(credits)
    :change => signed(max(credits, app.shown_effect()?.total_before else 0))
  }

  max(widest.size, column.title.size)
}

fn show_cell(app: App, row: Row, column: Column) {
  outcome = app.shown_outcome()
  account = outcome.account(row.id)
  style = Style { bold: account.node.role is :branch(_) }
  flow = account.award - account.share
  match column {
    :unit => ui.styled_text(
      [
        Run { text: row.guide, style: Style { dim: true } },
        Run { text: outcome.name(row.id), style },
      ],
      wraps: false,
    )
    :weight => if account.node.role is not :branch(:university) {
      show_number(account.node.weight.with_commas(), style)
    }
    :request => show_number(account.node.requested.with_commas(), style)
    :share => show_number(account.share.with_commas(), style)
    :flow => if flow != 0 {
      show_number(signed(flow), if flow > 0 { received_style } else { passed_style })
    }
    :award => show_number(account.award.with_commas(), style)
    :change => if app.shown_effect() is some(effect) and effect.gains[row.id] != 0 {
      show_number(signed(effect.gains[row.id]), change_style(effect.gains[row.id]))
    }
    :bar => ui.styled_text(bar(account), wraps: false)
  }
}

fn show_number(text: Str, style: Style) { ui.label(text, style, align: :right) }

// The whole bar is the share or the award, whichever is larger. Any flow gets at least one cell.
fn bar(account: Account) -> List<Run> {
  whole = max(account.share, account.award)
  if whole == 0 { return [] }

  kept = Int(i128(min(account.share, account.award)) * bar_width / whole)
  (mark, style) = if account.award > account.share {
    ("▓", received_style)
  } else {
    ("░", passed_style)
  }

  [
    Run { text: "█".repeat(kept), style: Style { color: :blue } },
    Run { text: mark.repeat(bar_width - kept), style },
  ]
}
