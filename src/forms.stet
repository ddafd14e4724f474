// What's being typed for a step, and the action that it comes to.
import unicode
import ./cells
import ./figures
import ./plan { Plan, Serial, Unit }
import ./steps { Action }
import ./tree { Id, Role }

pub data Field { column: Text, text: Text }

pub type Purpose = revision(unit: Id) | renaming(unit: Id) | addition(lab: Id, serial: Serial)

pub data Form { purpose: Purpose, fields: List<Field> }

// An edit starts from the unit's present figures, a rename from its name, and an addition from
// nothing.
pub fn Form.new(purpose: Purpose, plan: Plan) -> Form {
  fields = match purpose {
    :revision(id) =>
      figures.of(plan, id).map(figure => Field { column: figure.column, text: figure.digits() })
    :renaming(id) => [Field { column: "name", text: plan.units[id].name }]
    :addition(_, _) =>
      ["name", "weight", "request", "minimum", "ceiling"].map(column => Field { column, text: "" })
  }

  Form { purpose, fields }
}

pub fn Form.title(self, plan: Plan) -> Text {
  match @purpose {
    :revision(id) => "Edit {plan.units[id].name}"
    :renaming(id) => "Rename {plan.units[id].name}"
    :addition(lab, _) => "Add a project to {plan.units[lab].name}"
  }
}

// Returns none for an edit that changes no figure, or a name that's exactly as it was.
pub fn Form.action(self, plan: Plan) -> Action? {
  claim if succeeds and result is some(action) { @purpose.is_served_by(action, plan) }

  match @purpose {
    :revision(id) => read_edit(@fields, plan, id)
    :renaming(id) => {
      name = cells.read_name("name", typed(@fields, "name"))
      if name == plan.units[id].name { none } else { :rename(id, name) }
    }
    :addition(lab, serial) => {
      name = cells.read_name("name", typed(@fields, "name"))
      weight = cells.read_weight(typed(@fields, "weight"))
      :add(plan.units.size, Unit { serial, name, role: read_project(@fields), weight, parent: lab })
    }
  }
}

// Whether it edits or renames this unit and no other, or makes a project of this lab the plan's
// last row.
pub spec fn Purpose.is_served_by(self, action: Action, plan: Plan) -> Bool {
  match (self, action) {
    (:revision(id), :set_credits(_)) => id == plan.university
    (:revision(id), :set_figures(unit, _, _)) => unit == id
    (:renaming(id), :rename(unit, _)) => unit == id
    (:addition(lab, _), :add(id, project)) => id == plan.units.size and project.parent == lab
    else => false
  }
}

fn read_edit(fields: [Field], plan: Plan, id: Id) -> Action? {
  unit = plan.units[id]
  if id == plan.university {
    credits = cells.read_number("credits", typed(fields, "credits"))
    return if credits == plan.credits { none } else { :set_credits(credits) }
  }

  weight = cells.read_weight(typed(fields, "weight"))
  role = if unit.role is :project(_) { read_project(fields) } else { unit.role }
  if weight == unit.weight and role == unit.role { none } else { :set_figures(id, weight, role) }
}

fn read_project(fields: [Field]) -> Role {
  :project(
    cells.read_needs(typed(fields, "request"), typed(fields, "minimum"), typed(fields, "ceiling"))
  )
}

fn typed(fields: [Field], column: Str) -> Str {
  field = fields.first_where(each => each.column == column) else panic("the form has no {column}")
  unicode.trim(field.text)
}
