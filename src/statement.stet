// The award statement: plain text that explains every amount, and the steps that led to it.
import unicode
import ./effects { Change, Effect }
import ./explanation
import ./flows
import ./outcome { Outcome }
import ./outline { Row }
import ./steps { Step, name_events }
import ./tree { Id }
import ./wording { signed }

const method = """
  Credits are divided among faculties, then labs, then projects, by weight. Fractions of a credit go
  to the largest remainders. A guarantee that the weights don't cover is paid by the nearest
  relatives. Credit that a project can't accept is offered to its lab, then to its faculty, and then
  to the other faculties. It goes first to those that have least for their weight.
  """

// The history leads from `opened` to `outcome`.
pub fn write(opened: Outcome, outcome: Outcome, history: [Frozen<Step>]) -> Text {
  // No unit is left unexplained.
  claim every id in 0..outcome.plan.units.size { result.contains(entry(outcome, id)) }

  rows = outline.rows(outcome)
  var text = "AWARD STATEMENT\n{outcome.name(outcome.plan.university)}\n\n{totals(outcome)}\n"
  text.add("{method}\n\nAWARDS\n\n{awards(outcome, rows)}\nEXPLANATIONS\n")
  for done, row in rows {
    invariant every each in rows[..done] { text.contains(entry(outcome, each.id)) }

    add_between(edit text, "\n", entry(outcome, row.id), "")
  }

  if not history.is_empty() {
    add_between(edit text, "\n", session(opened, outcome, history), "")
  }

  text
}

fn session(opened: Outcome, outcome: Outcome, history: [Frozen<Step>]) -> Text {
  var text = "STEPS IN THIS SESSION\n"
  for position, step in history {
    text.add("\n{position + 1}. {step.phrase.heading()}\n{winners_and_losers(step.effect)}")
  }

  text.add("\nNET EFFECT\n\nAgainst the plan as it was opened\n")
  text + winners_and_losers(effects.net(opened, outcome, name_events(history)))
}

fn totals(outcome: Outcome) -> Text {
  university = outcome.university
  unicode.format_table(
    [
      ["Available", university.share.with_commas()],
      ["Requested", university.node.requested.with_commas()],
      ["Awarded", university.award.with_commas()],
      ["Kept back", university.unused().with_commas()],
    ],
    [:left, :right],
  )
}

fn awards(outcome: Outcome, rows: [Row]) -> Text {
  var lines: List<List<Text>> = [["", "Request", "Award"]]
  for row in rows {
    account = outcome.account(row.id)
    lines.push([
      row.guide + outcome.name(row.id),
      account.node.requested.with_commas(),
      account.award.with_commas(),
    ])
  }

  unicode.format_table(lines, [:left, :right, :right])
}

fn entry(outcome: Outcome, id: Id) -> Text {
  claim result.starts_with(explanation.heading(outcome, id))
  claim every line in explanation.working(outcome, id) { result.contains(line) }

  var text = "{explanation.heading(outcome, id)}\n"
  lines = explanation.working(outcome, id) + flows.inside(outcome, id)
  for done, line in lines {
    invariant every each in lines[..done] { text.contains(each) }

    add_between(edit text, "  ", line, "\n")
  }

  text
}

// It only appends, and is here for its claims. With a plain `add` in its place, the prover doesn't
// find that the text still contains the earlier entries.
fn add_between(edit text: Text, before: Str, piece: Str, after: Str) {
  claim text.contains(piece) and text.starts_with(old text)
  claim every earlier: Text {
    if (old text).contains(earlier) { text.contains(earlier) }
  }

  text.add("{before}{piece}{after}")
}

fn winners_and_losers(effect: Effect) -> Text {
  if effect.is_empty() { return "  No project's award changed.\n" }

  lines = (effect.winners + effect.losers).map(change => change_cells(change))
  text = unicode.format_table(lines, [:left, :right, :right, :left, :right])
  if effect.total_gain() == 0 { return text }

  direction = if effect.total_gain() > 0 { "rose" } else { "fell" }
  totals = "from {effect.total_before.with_commas()} to {effect.total_after.with_commas()}"
  "{text}  The total awarded {direction} by {effect.total_gain().abs().with_commas()}, {totals}.\n"
}

fn change_cells(change: Change) -> List<Text> {
  name = "  {change.label()}"
  [name, signed(change.gain()), change.before.with_commas(), "→", change.after.with_commas()]
}
