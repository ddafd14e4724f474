// The tree as rows, from top to bottom.
import ./tree { Id, Node }

// `guide` is the lines that are drawn before the name.
pub data Row { id: Id, guide: Text }

pub fn rows(university: Node) -> List<Row> {
  var found: List<Row> = [Row { id: university.id, guide: "" }]
  add_children(edit found, university, "")
  found
}

fn add_children(edit found: List<Row>, parent: Node, indent: Str) {
  for position, child in parent.children {
    is_last = position == parent.children.size - 1
    found.push(Row { id: child.id, guide: indent + if is_last { "└ " } else { "├ " } })
    add_children(edit found, child, indent + if is_last { "  " } else { "│ " })
  }
}
