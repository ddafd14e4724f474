// credit-shares PLAN [--statement FILE]
//
// Shows how a university's computing credits are divided among its faculties, labs and projects.
import cli
import io
import screen_io { ScreenIo }
import system { unquoted_line }
import terminal
import extra/term_ui as ui
import ./app { App }
import ./plan_file
import ./saving { Files }
import ./unsaved
import ./view

// Divides computing credits among the faculties, labs and projects in PLAN, a CSV file.
data Options {
  plan: cli.File,
  statement: cli.File?,  // where s saves the award statement (default: award-statement.txt)
}

Options is cli.Cli { plan as "PLAN" }

// How long the program has to finish after a signal such as SIGTERM.
const time_to_stop = 5s

// Takes over the terminal, runs the view until it ends, and then puts the terminal back.
fn run_on_screen(edit app: App, files: Files) -> ui.Ending {
  // There are no Alt keys, so Esc counts however soon another key follows it.
  options = ui.Options { uses_alt: false }
  (ending, received) = terminal.full_screen(time_to_stop, screen => with ScreenIo = screen.io() {
    ui.run(edit app, options, (edit draft, edit provider) => with ui.View = edit provider {
      request = view.show(edit draft) else return
      saving.carry_out(request, files, edit draft)
      if request is :plan_and_quit and not draft.has_unsaved() { ui.quit() }
    })
  })

  // If a signal stopped the program, it exits by that signal once main has returned.
  if received is some(signal) { Signals.exit_with_signal(signal) }
  ending
}

// Steps may be experiments, so they're never saved unasked. This lets her make them again.
fn list_unsaved(app: App) {
  for line in unsaved.lines(app.plans_on_disk(), app.outcome.plan) {
    Log.line("Not saved: {unquoted_line(line)}")
  }
}

fn main() -> u8 {
  options = cli.read<Options>("credit-shares") catch e { return cli.report(e) }
  files = Files {
    plan: options.plan.path(),
    statement: if options.statement is some(file) { file.path() } else { "award-statement.txt" },
  }

  text = io.read_text(files.plan) catch e { return io.report(1, "credit-shares: {e}") }
  plan = plan_file.parse(text) catch e {
    return io.report(1, "credit-shares: {options.plan}: {unquoted_line(e.message)}")
  }

  var app = App.new(plan)
  ending = run_on_screen(edit app, files) catch e {
    return io.report(1, "credit-shares: can't use the terminal: {e}")
  }

  list_unsaved(app)
  match ending {
    :quit => 0
    :interrupted => 130  // as a shell reports Ctrl-C
  }
}
