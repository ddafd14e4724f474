import random
import ./steps { Action }
import ./unit { Serial }
import ./testing/samples { Sketch }
import ./testing/sessions { pick_action, play }

// Half of the additions take the name of any unit that's there.
fn pick_with_namesakes(plan: Plan, serial: Serial, edit rng: random.Rng) -> Action {
  action = pick_action(plan, serial, edit rng)
  if action is :add(id, project) and rng.below(2) == 0 {
    return :add(id, Unit { ..project, name: plan.units[rng.below(id)].name })
  }

  action
}

test "a heading gives the unit's kind exactly when a unit of another kind had its name" (
  sketch: Sketch,
) {
  play(sketch.plan_with_namesakes(), sketch.seed, 12, pick_with_namesakes, (edit session) => {
    (before, step, _) = session.last()
    unit = if step.action is :add(_, project) {
      project
    } else {
      before.plan.units[step.action.unit(before.plan)]
    }

    is_shared = before.plan.units.any(
      other => other.role.kind() != unit.role.kind() and other.name.equals_no_case_ascii(unit.name)
    )
    for kind in ["university", "faculty", "lab", "project"] {
      expect step.phrase.heading().contains("({kind})")
        == (is_shared and kind == unit.role.kind().name)
    }
  })
}
