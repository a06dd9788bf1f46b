// A spanning tree of tight constraints, which is the state of the network simplex method.
//
// Each value has a surplus, which is what raising it by 1 would save. Raising it also pushes up any
// value that a tight constraint holds above it, so its surplus flows along those constraints to pay
// for them. A tree fixes both the values and a flow that spends every surplus. No values that meet
// its constraints are cheaper than its own, but its own may break some other constraint.
//
// The root is an extra value, numbered after the others, which is always 0.

import ./problems { Constraint, Span }

// How a value hangs from its parent: it's `rise` higher, and sends it `sent`. The constraint that
// joins them leads the way that the flow goes, or away from the root if there's none. That's what
// keeps the method from going in circles, as in Cunningham's strongly feasible trees.
data Link { parent: Int, rise: Int, sent: Int }

pub type Tree { links: List<Link> }

// Hangs each value from the root: at its floor, or `headroom` above that if it has a surplus.
pub fn Tree.new(spans: [Span], floors: [Int], headroom: Int) -> Tree {
  var links = floors.map(floor => Link { parent: floors.size, rise: floor, sent: 0 })
  for span in spans {
    links[span.from].sent += span.weight
    links[span.to].sent -= span.weight
  }

  for edit link in links {
    if link.sent > 0 { link.rise += headroom }
  }

  Tree { links }
}

// The values, with the root's last. Until they meet every constraint, they may not fit in an Int.
pub fn Tree.values(self) -> List<i128> {
  var values = List.filled(@links.size + 1, i128(0)), path = List<Int>()
  var is_known = List.filled(@links.size, false) + [true]
  for start in 0..@links.size {
    var node = start
    while not is_known[node] {
      path.push(node)
      node = @links[node].parent
    }

    for below in reverse path {
      values[below] = values[@links[below].parent] + @links[below].rise
      is_known[below] = true
    }

    path.clear()
  }

  values
}

// The constraints that carry some flow.
pub fn Tree.used(self) -> List<Constraint> {
  var found = List<Constraint>()
  for node, link in @links {
    if link.sent != 0 { found.push(link.constraint(node)) }
  }

  found
}

// Takes the constraint into the tree, if the values break it. That closes a loop, so flow is sent
// around the loop until some link has no more to give up, and that link is dropped.
pub fn Tree.enforce(edit self, constraint: Constraint) {
  Constraint { from, to, gap } = constraint
  var (before, from_value) = @climb(from)
  var (after, to_value) = @climb(to)
  if to_value - from_value >= gap { return }
  while not before.is_empty() and before.last() == after.last() {
    _ = before.pop()
    _ = after.pop()
  }

  // The flow comes down one side and goes up the other. In a tie, the first link that it meets
  // goes.
  down = @weakest_going_down(before)
  up = @weakest_going_up(after)
  if down is some(weak) and weak.room <= (up?.room else weak.room) {
    @pivot(before, after, weak.at, Link { parent: to, rise: -gap, sent: weak.room })
  } else {
    weak = up else panic("no values could meet a loop that can carry any amount")
    @pivot(after, before, weak.at, Link { parent: from, rise: gap, sent: -weak.room })
  }
}

// The nodes from this one up to the root, which is left out, and this one's value.
fn Tree.climb(self, start: Int) -> (List<Int>, i128) {
  var path = List<Int>(), node = start, value = i128(0)
  while node < @links.size {
    path.push(node)
    value += @links[node].rise
    node = @links[node].parent
  }

  (path, value)
}

// A position in a path, and how much can cross the link there against its constraint.
data Weakest { at: Int, room: Int }

fn Tree.weakest_going_down(self, path: [Int]) -> Weakest? {
  var weakest: Weakest? = none
  for at, node in path {
    room = @links[node].sent
    if 0 < room <= (weakest?.room else room) { weakest = Weakest { at, room } }
  }

  weakest
}

fn Tree.weakest_going_up(self, path: [Int]) -> Weakest? {
  var weakest: Weakest? = none
  for at, node in reverse path {
    room = -@links[node].sent
    if 0 <= room <= (weakest?.room else room) { weakest = Weakest { at, room } }
  }

  weakest
}

// Hangs the first node of `near` by this link from the start of `far`, and drops the link at the
// position `dropped`. The links below that one are turned over.
fn Tree.pivot(edit self, near: [Int], far: [Int], dropped: Int, link: Link) {
  send(edit @links, near, -link.sent)
  send(edit @links, far, link.sent)
  rehang(edit @links, near[..dropped + 1], link)
}

fn send(edit links: List<Link>, path: [Int], amount: Int) {
  for node in path { links[node].sent += amount }
}

fn rehang(edit links: List<Link>, stem: [Int], first: Link) {
  var link = first
  for node in stem { link = replace(edit links[node], link).turned(node) }
}

// This node's link, as seen from its other end.
fn Link.turned(self, node: Int) -> Link { Link { parent: node, rise: -@rise, sent: -@sent } }

fn Link.constraint(self, node: Int) -> Constraint {
  if @sent > 0 {
    Constraint { from: node, to: @parent, gap: -@rise }
  } else {
    Constraint { from: @parent, to: node, gap: @rise }
  }
}
