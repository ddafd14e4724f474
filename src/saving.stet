// Saves what the administrator asks for, and tells her how it went.
import io
import ./app { App }
import ./plan { Plan }
import ./plan_file { Sheet }
import ./rewriting { Memory }
import ./statement

pub type Request = statement | replace_statement | plan | plan_and_quit

pub data Files { plan: Path, statement: Path }

pub fn carry_out(request: Request, files: Files, edit app: App) {
  // The plan is written only when she asks for that, and a file is replaced only once she's agreed.
  claim before io.update(_, _) { request is :plan | :plan_and_quit }
  claim before io.save(_, _) { request is :replace_statement }
  claim never uses files except [io.is_same_file, io.save, io.save_new, io.update]

  // Each goes to its own file.
  claim before io.update(path, _) { identical(path, files.plan) }
  claim before io.save(path, _) { identical(path, files.statement) }
  claim before io.save_new(path, _) { identical(path, files.statement) and request is :statement }

  // Steps count as saved only once they've been written.
  claim before App.mark_saved(_, _) { io.update returned _ }

  match request {
    :statement => save_statement(files, edit app, may_replace: false)
    :replace_statement => save_statement(files, edit app, may_replace: true)
    :plan | :plan_and_quit => save_plan(files.plan, edit app)
  }
}

// An earlier statement may be the record of another year's awards, so she's asked before it goes.
fn save_statement(files: Files, edit app: App, may_replace: Bool) {
  // A statement never replaces the plan.
  claim before io.save(path, _) { io.is_same_file(path, files.plan) returned false }

  name = files.statement.display()
  {
    if io.is_same_file(files.statement, files.plan) {
      return app.warn("The statement wasn't saved, since {name} is the plan itself.")
    }

    text = statement.write(app.opened, app.outcome, app.history)
    if may_replace { io.save(files.statement, text) } else { io.save_new(files.statement, text) }
  } catch e {
    if e.reason is :exists and not may_replace {
      app.question = :replace_statement(name)
      return
    }

    return app.warn("The statement wasn't saved: {e}")
  }

  app.tell("Saved the statement in {name}.")
}

type Refusal = changed_elsewhere | unreadable

// The file is read again first, so that nothing that somebody else put in it is overwritten.
fn save_plan(path: Path, edit app: App) {
  if not app.has_unsaved() { return app.tell("There are no steps to save.") }

  var memory: Memory = app.memory, written: Text? = none
  io.update(path, contents => {
    text = contents?.utf8() else fail Refusal.changed_elsewhere
    edited = revised_text(text, app, edit memory)
    written = edited
    edited.into_bytes()
  }) catch e {
    if e is io.Error(_) { app.mark_in_doubt(written, memory) }
    return app.warn(match e {
      Refusal(:changed_elsewhere) =>
        "The steps weren't saved, since {path.display()} was changed elsewhere."
      Refusal(:unreadable) =>
        "The steps weren't saved, since {path.display()} wouldn't open again as this plan."
      io.Error(reason) => "The steps weren't saved: {reason}"
    })
  }

  app.mark_saved(memory)
  app.tell("Saved the steps in {path.display()}.")
}

fn revised_text(text: Str, app: App, edit memory: Memory) -> Text {
  // What's written opens again as the plan on the screen.
  claim if succeeds { plan_file.opens_as(result, app.outcome.plan) }

  sheet = plan_file.read(text) catch _ { fail Refusal.changed_elsewhere }
  saved = plan_in_file(text, sheet, app) else fail Refusal.changed_elsewhere
  edited = rewriting.rewrite(text, sheet, saved, app.outcome.plan, edit memory)

  // The separator is guessed from the first rows, so changing those can change the guess.
  if not plan_file.opens_as(edited, app.outcome.plan) { fail Refusal.unreadable }

  edited
}

// Two plans can have the same figures in different rows, as when the last project is withdrawn and
// added again. So a failed write is known by its text first.
fn plan_in_file(text: Str, sheet: Sheet, app: App) -> Frozen<Plan>? {
  if app.in_doubt.last_where(attempt => attempt.text == text) is some(landed) { return landed.plan }

  app.plans_on_disk().first_where(plan => sheet.holds(plan))
}
