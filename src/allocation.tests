import ./division { Weight }
import ./tree { Needs }

fn project(
  weight: Weight,
  request: Credits,
  minimum: Credits = 0,
  ceiling: Credits? = none,
) -> Node {
  Node.project(0, weight, Needs { request, minimum, ceiling })
}

fn branch(level: Level, weight: Weight, children: [Node]) -> Node {
  Node.branch(0, weight, level, children.map(child => Frozen.of(child)))
}

fn lab(projects: [Node]) -> Node { branch(:lab, 1, projects) }
fn faculty(labs: [Node]) -> Node { branch(:faculty, 1, labs) }

fn allocated(credits: Credits, faculties: [Node]) -> Account {
  allocate(Frozen.of(branch(:university, 1, faculties)), credits)
}

fn projects_in(account: Account) -> List<Account> {
  if account.node.role is :project(_) { return [account] }
  account.children.flat_map(child => projects_in(child))
}

fn awards(account: Account) -> List<Credits> { projects_in(account).map(each => each.award) }

// Four projects with shares of 100, 100, 200 and 400, each a more distant relative of the first,
// which asks for 10.
fn relatives(sibling: Credits, cousin: Credits, stranger: Credits) -> Account {
  allocated(800, [
    faculty([lab([project(1, 10), project(1, sibling)]), lab([project(1, cousin)])]),
    faculty([lab([project(1, stranger)])]),
  ])
}

test "unused credit goes to the nearest relatives that can use it" {
  expect awards(relatives(999, 999, 999)) == [10, 190, 200, 400]
  expect awards(relatives(150, 999, 999)) == [10, 150, 240, 400]
  expect awards(relatives(150, 230, 999)) == [10, 150, 230, 410]
  expect awards(relatives(150, 230, 405)) == [10, 150, 230, 405]
  expect relatives(150, 230, 405).unused() == 5
}

test "an account says how far away its extra credit came from" {
  expect projects_in(relatives(150, 230, 999)).map(each => each.received)
    == [Received {}, Received { lab: 50 }, Received { faculty: 30 }, Received { university: 10 }]
  expect projects_in(relatives(999, 0, 0))[1].received
    == Received { lab: 90, faculty: 200, university: 400 }
}

test "a ceiling passes credit on, as a small request does" {
  expect awards(allocated(100, [faculty([lab([project(1, 90, ceiling: 20), project(1, 90)])])]))
    == [20, 80]
}

// Three hungry projects with shares of 25, 25 and 50 by weight. The first has the minimum.
fn with_minimum(minimum: Credits, request: Credits = 999) -> List<Credits> {
  awards(allocated(100, [
    faculty([lab([project(1, request, minimum), project(1, 999)]), lab([project(1, 999)])]),
  ]))
}

test "the nearest relatives pay for a guarantee that the weights don't cover" {
  expect with_minimum(20) == [25, 25, 50]
  expect with_minimum(40) == [40, 10, 50]
  expect with_minimum(70) == [70, 0, 30]
  expect with_minimum(100) == [100, 0, 0]
}

test "a guarantee stops at the request" { expect with_minimum(500, request: 30) == [30, 20, 50] }

test "unused credit first repays those who paid for a guarantee" {
  projects = [project(1, 999, minimum: 60), project(1, 999), project(1, 0)]
  expect awards(allocated(90, [faculty([lab(projects)])])) == [60, 30, 0]
}

// The second faculty leaves 20 unused. If the lab that paid 20 got it all, the first faculty would
// have 120 to the third's 100 at equal weights, so a faculty could gain by granting guarantees.
test "another faculty's unused credit goes by weight, though a lab has paid for a guarantee" {
  university = allocated(300, [
    faculty([lab([project(1, 70, minimum: 70)]), lab([project(1, 999)])]),
    faculty([lab([project(1, 80)])]),
    faculty([lab([project(1, 999)])]),
  ])
  expect awards(university) == [70, 40, 80, 110]
}

test "a credit that was rounded up and then paid toward a guarantee may not come back" {
  projects = [project(3, 99), project(1, 99), project(1, 2, minimum: 2), project(1, 0)]
  university = allocated(8, [faculty([lab(projects)])])
  expect projects_in(university).map(each => each.by_weight) == [4, 2, 1, 1]
  expect awards(university) == [5, 1, 2, 0]
}

test "an empty branch passes on its whole share" {
  university = allocated(100, [faculty([]), faculty([lab([]), lab([project(1, 999)])])])
  expect awards(university) == [100] and university.children[0].unused() == 50
  expect allocated(100, []).unused() == 100
}

type SmallWeight = Int where 1 <= it <= 9
type Few<T> = List<T> where it.size <= 4
data DrawnProject { weight: SmallWeight, request: u8, minimum: u8, room: u8? }
data DrawnLab { weight: SmallWeight, projects: Few<DrawnProject> }
data DrawnFaculty { weight: SmallWeight, labs: Few<DrawnLab> }

fn built(faculties: [DrawnFaculty]) -> Node {
  branch(:university, 1, faculties.map(f => branch(:faculty, f.weight, f.labs.map(l => {
    branch(:lab, l.weight, l.projects.map(p => {
      minimum = Int(p.minimum) * 300
      project(
        p.weight,
        Int(p.request) * 1_000,
        minimum,
        p.room.map(room => minimum + Int(room) * 700),
      )
    }))
  }))))
}

// The least and the most that a node may get, worked out from its projects.
fn limits(node: Node) -> (F64, F64) {
  if node.role is :project(needs) {
    most = min(needs.request, needs.ceiling else needs.request)
    return (F64(min(needs.minimum, most)), F64(most))
  }

  (node.children.sum(child => limits(child).0), node.children.sum(child => limits(child).1))
}

// The awards if credits could be cut up. It goes down the tree once, with no passing back.
fn ideal_awards(node: Node, total: F64) -> List<F64> {
  if node.role is :project(_) { return [total] }

  bounds = node.children.map(child => (F64(child.weight), limits(child)))
  var low = 0.0, high = 1e9
  for _ in 0..50 {
    rate = (low + high) / 2.0
    used = bounds.sum(((weight, (least, most))) => (rate * weight).clamp(least, most))
    if used < total { low = rate } else { high = rate }
  }

  var ideal = List<F64>()
  for i, (weight, (least, most)) in bounds {
    ideal.append(ideal_awards(node.children[i], (high * weight).clamp(least, most)))
  }

  ideal
}

test "awards are the ideal ones, to within a credit for each level" (
  faculties: Few<DrawnFaculty>,
  percent: u8,
) {
  root = built(faculties)
  credits = root.guaranteed + (root.capacity - root.guaranteed) * percent / 211
  ideal = ideal_awards(root, min(F64(credits), limits(root).1))
  for i, award in awards(allocate(Frozen.of(root), credits)) {
    expect (F64(award) - ideal[i]).abs() < 3.0
  }
}

fn expect_flows_balance(account: Account) {
  :branch(level) = account.node.role else return
  if account.children.is_empty() { return }

  expect account.children.sum(child => child.unused())
    == account.children.sum(child => child.received.within(level)) + account.unused()
  for above in Level.all[..Int(level)] {
    expect account.children.sum(child => child.received.within(above))
      == account.received.within(above)
  }

  for child in account.children { expect_flows_balance(child) }
}

test "what's unused in a branch is received there or passed on" (
  faculties: Few<DrawnFaculty>,
  spare: u16,
) {
  root = built(faculties)
  expect_flows_balance(allocate(Frozen.of(root), root.guaranteed + Int(spare) * 7))
}
