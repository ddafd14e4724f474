// What's being typed for a step, and the action that it comes to.
import unicode
import ./cells
import ./figures
import ./plan { Plan }
import ./steps { Action }
import ./tree { Id, Role }

pub data Field { column: Text, text: Text }

// Starts from the unit's present figures.
pub fn fields_to_edit(plan: Plan, id: Id) -> List<Field> {
  figures.of(plan, id).map(figure => Field { column: figure.column, text: figure.digits() })
}

// Returns none if no figure has changed.
pub fn read_edit(fields: [Field], plan: Plan, id: Id) -> Action? {
  // It names no other unit.
  claim if succeeds and result is some(action) { action.is_edit_of(plan, id) }

  unit = plan.units[id]
  if id == plan.university {
    credits = cells.read_number("credits", typed(fields, "credits"))
    return if credits == plan.credits { none } else { :set_credits(credits) }
  }

  weight = cells.read_weight(typed(fields, "weight"))
  role = if unit.role is :project(_) { read_project(fields) } else { unit.role }
  if weight == unit.weight and role == unit.role { none } else { :set_figures(id, weight, role) }
}

fn read_project(fields: [Field]) -> Role {
  :project(
    cells.read_needs(typed(fields, "request"), typed(fields, "minimum"), typed(fields, "ceiling"))
  )
}

fn typed(fields: [Field], column: Str) -> Str {
  field = fields.first_where(each => each.column == column) else panic("the form has no {column}")
  unicode.trim(field.text)
}
