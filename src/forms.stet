// The forms in which a step is typed: what each holds and says, and the action that it comes to.
import unicode
import ./cells { Column }
import ./figures
import ./plan { Plan }
import ./steps { Action }
import ./tree { Id, Role }
import ./unit { Serial, Unit }

// A field's label is the name of its column.
pub data Field { column: Column, text: Text }

// What a field shows while it's empty.
pub fn placeholder(column: Column) -> Str {
  if column.may_be_empty { "none" } else { "" }
}

// It fits any label, so that the fields of every form start in the same place.
pub const label_width =
  Column.all.map(column => column.name.size).max() else panic("there are columns")

pub type Purpose = new_figures(unit: Id) | new_name(unit: Id) | new_project(lab: Id, serial: Serial)

pub data Form { purpose: Purpose, fields: List<Field> }

// An edit starts from the unit's present figures, a rename from its name, and an addition from
// nothing.
pub fn Form.new(purpose: Purpose, plan: Plan) -> Form {
  fields = match purpose {
    :new_figures(id) =>
      figures.of(plan, id).map(figure => Field { column: figure.column, text: figure.digits() })
    :new_name(id) => [Field { column: :name, text: plan.units[id].name }]
    :new_project(_, _) =>
      [Column.name, :weight, :request, :minimum, :ceiling].map(column => Field { column, text: "" })
  }

  Form { purpose, fields }
}

pub fn Form.title(self, plan: Plan) -> Text {
  match @purpose {
    :new_figures(id) => "Edit {plan.units[id].name}"
    :new_name(id) => "Rename {plan.units[id].name}"
    :new_project(lab, _) => "Add a project to {plan.units[lab].name}"
  }
}

// What a form says while nothing has changed and if it's confirmed like that, and its list of keys.
pub table Words | while_unchanged: Str       | left_unchanged: Str        | keys: Str {
  of_name       | "The name hasn't changed." | "The name wasn't changed." | "enter confirm"
  of_figures    | "No figure has changed."   | "No figure was changed."   | "↑↓ field  enter confirm"
}

pub fn Form.words(self) -> Words {
  match @purpose {
    :new_name(_) => :of_name
    :new_figures(_) | :new_project(_, _) => :of_figures
  }
}

// Returns none for an edit that changes no figure, or a name that's exactly as it was.
pub fn Form.action(self, plan: Plan) -> Action? {
  claim if succeeds and result is some(action) { @purpose.is_served_by(action, plan) }

  match @purpose {
    :new_figures(id) => read_edit(@fields, plan, id)
    :new_name(id) => {
      name = cells.read_name("name", typed(@fields, :name))
      if name == plan.units[id].name { none } else { :rename(id, name) }
    }
    :new_project(lab, serial) => {
      name = cells.read_name("name", typed(@fields, :name))
      weight = cells.read_weight(typed(@fields, :weight))
      :add(plan.units.size, Unit { serial, name, role: read_project(@fields), weight, parent: lab })
    }
  }
}

// Whether it edits or renames this unit and no other, or makes a project of this lab the plan's
// last row.
pub spec fn Purpose.is_served_by(self, action: Action, plan: Plan) -> Bool {
  match (self, action) {
    (:new_figures(id), :set_credits(_)) => id == plan.university
    (:new_figures(id), :set_figures(unit, _, _)) => unit == id
    (:new_name(id), :rename(unit, _)) => unit == id
    (:new_project(lab, _), :add(id, project)) => id == plan.units.size and project.parent == lab
    else => false
  }
}

fn read_edit(fields: [Field], plan: Plan, id: Id) -> Action? {
  unit = plan.units[id]
  if id == plan.university {
    credits = cells.read_number("credits", typed(fields, :credits))
    return if credits == plan.credits { none } else { :set_credits(credits) }
  }

  weight = cells.read_weight(typed(fields, :weight))
  role = if unit.role is :project(_) { read_project(fields) } else { unit.role }
  if weight == unit.weight and role == unit.role { none } else { :set_figures(id, weight, role) }
}

fn read_project(fields: [Field]) -> Role {
  :project(
    cells.read_needs(typed(fields, :request), typed(fields, :minimum), typed(fields, :ceiling))
  )
}

fn typed(fields: [Field], column: Column) -> Str {
  field =
    fields.first_where(each => each.column == column) else panic("the form has no {column.name}")
  unicode.trim(field.text)
}
