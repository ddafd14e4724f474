// Plans that several modules' tests use.
import ./plan { Plan }
import ./plan_file
import ./tree { Id }

pub const northfield_csv: Str = embed "../examples/northfield.csv"

pub const header = "kind,name,parent,weight,request,minimum,ceiling,credits\n"

pub fn northfield() -> Plan {
  plan_file.parse(northfield_csv) catch e { panic("{e.message}") }
}

pub fn id_of(plan: Plan, name: Str) -> Id {
  plan.units.find_where(unit => unit.name == name) else panic("there's no {name}")
}
