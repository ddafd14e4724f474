// Saves what the administrator asks for, and tells her how it went.
import io
import ./app { App }
import ./statement

pub type Request = statement | replace_statement

pub data Files { plan: Path, statement: Path }

pub fn carry_out(request: Request, files: Files, edit app: App) {
  match request {
    :statement => save_statement(files, edit app, may_replace: false)
    :replace_statement => save_statement(files, edit app, may_replace: true)
  }
}

// An earlier statement may be the record of another year's awards, so she's asked before it goes.
fn save_statement(files: Files, edit app: App, may_replace: Bool) {
  name = files.statement.display()
  {
    if io.is_same_file(files.statement, files.plan) {
      return app.warn("The statement wasn't saved, since {name} is the plan itself.")
    }

    text = statement.write(app.outcome, app.history)
    if may_replace { io.save(files.statement, text) } else { io.save_new(files.statement, text) }
  } catch e {
    if e.reason is :exists and not may_replace {
      app.question = :replace_statement(name)
      return
    }

    return app.warn("The statement wasn't saved: {e}")
  }

  app.tell("Saved the statement in {name}.")
}
