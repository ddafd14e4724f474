// The tree as rows, from top to bottom.
import ./growth { has_each_unit_once }
import ./outcome { Outcome }
import ./tree { Id, Node }

// `guide` is the lines that are drawn before the name.
pub data Row { id: Id, guide: Text }

pub fn rows(outcome: Outcome) -> List<Row> {
  // Every unit of the plan has exactly one row, and it's below its parent's, in the tree's order.
  claim is_permutation(ids_of(result), range_list(0, outcome.plan.units.size))
  claim ids_of(result) == outcome.university.node.ids()

  university = outcome.university.node
  proof has_each_unit_once(university, outcome.plan)
  var found: List<Row> = [Row { id: university.id, guide: "" }]
  add_children(edit found, university, "")
  found
}

pub spec fn ids_of(listed: [Row]) -> [Int] { listed.map(row => row.id) }

fn add_children(edit found: List<Row>, parent: Node, indent: Str) {
  claim ids_of(found) == ids_of(old found) + parent.children.flat_map(child => child.ids())

  for position, child in parent.children {
    is_last = position == parent.children.size - 1
    found.push(Row { id: child.id, guide: indent + if is_last { "└ " } else { "├ " } })
    add_children(edit found, child, indent + if is_last { "  " } else { "│ " })
  }
}
