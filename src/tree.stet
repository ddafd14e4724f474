// The university as a tree, in which each branch knows the totals of the projects inside it.
import ./division { Credits, Weight }

// A row's position in the plan. A move, an edit or a rename changes no id, but a withdrawal lowers
// those of all the later rows, and its undo raises them again. A Serial never changes.
pub type Id = Size

pub type Level = university | faculty | lab
pub type Role = branch(Level) | project(Needs)

// A role without its figures. Its name is the word for it in the plan's file and on the screen.
pub type Kind = university | faculty | lab | project

pub fn Role.kind(self) -> Kind {
  match self {
    :branch(:university) => :university
    :branch(:faculty) => :faculty
    :branch(:lab) => :lab
    :project(_) => :project
  }
}

// The level that a unit's parent has to be at.
pub table parent_level(role: Role) -> Level? {
  :branch(:university) => none
  :branch(:faculty)    => :university
  :branch(:lab)        => :faculty
  :project(_)          => :lab
}

pub fn can_hold(parent: Role, child: Role) -> Bool {
  claim result == (depth(child) == depth(parent) + 1)

  parent is :branch(level) and parent_level(child) == level
}

// How many units are above one that has this role.
pub spec fn depth(role: Role) -> Int {
  match role {
    :branch(:university) => 0
    :branch(:faculty) => 1
    :branch(:lab) => 2
    :project(_) => 3
  }
}

pub data Needs { request: Credits, minimum: Credits = 0, ceiling: Credits? = none }
  where minimum <= (ceiling else minimum)

// A guarantee doesn't force credit on a project that asked for less.
pub fn Needs.guaranteed(self) -> Credits { min(@minimum, @request) }

pub fn Needs.capacity(self) -> Credits { min(@request, @ceiling else @request) }

pub type Node {
  pub readonly id: Id,
  pub readonly weight: Weight,
  pub readonly role: Role,
  pub readonly children: List<Frozen<Node>>,
  // The sum of its children's weights.
  pub readonly total_weight: Size,
  pub readonly requested: Credits,
  // The least that it has to get.
  pub readonly guaranteed: Credits,
  // The most that it can accept.
  pub readonly capacity: Credits,
}
  claim @guaranteed <= @capacity <= @requested
  claim @total_weight == @children.sum(child => child.weight)
  claim every child in @children { can_hold(@role, child.role) }

  claim if @role is :project(needs) {
    @children.is_empty()
      and @requested == needs.request
      and @guaranteed == needs.guaranteed()
      and @capacity == needs.capacity()
  }

  claim if @role is :branch(_) {
    @requested == @children.sum(child => child.requested)
      and @guaranteed == @children.sum(child => child.guaranteed)
      and @capacity == @children.sum(child => child.capacity)
  }

// The ids of a node and of all those inside it, with each parent before its children.
pub spec fn Node.ids(self) -> [Int] { [@id] + @children.flat_map(child => child.ids()) }

// Given a figure for each id, the total for a node and all those inside it.
pub spec fn Node.total(self, figures: [Int]) -> Int {
  figure_at(figures, @id) + @children.sum(child => child.total(figures))
}

pub spec fn figure_at(figures: [Int], id: Int) -> Int {
  if 0 <= id < figures.size { figures[id] } else { 0 }
}

pub fn Node.project(id: Id, weight: Weight, needs: Needs) -> Node {
  Node {
    id,
    weight,
    role: :project(needs),
    children: [],
    total_weight: 0,
    requested: needs.request,
    guaranteed: needs.guaranteed(),
    capacity: needs.capacity(),
  }
}

pub fn Node.branch(
  id: Id,
  weight: Weight,
  level: Level,
  take children: List<Frozen<Node>>,
) -> Node {
  proved require every child in children { can_hold(:branch(level), child.role) }

  Node {
    id,
    weight,
    role: :branch(level),
    total_weight: children.sum(child => child.weight),
    requested: children.sum(child => child.requested),
    guaranteed: children.sum(child => child.guaranteed),
    capacity: children.sum(child => child.capacity),
    children,
  }
}
