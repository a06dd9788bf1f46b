// A spanning tree of tight constraints, which is the state of the network simplex method.
//
// Each value has a surplus, which is what raising it by 1 would save. Raising it also pushes up any
// value that a tight constraint holds above it, so its surplus flows along those constraints to pay
// for them. A tree fixes both the values and a flow that spends every surplus. No values that meet
// its constraints are cheaper than its own, but its own may break some other constraint.
//
// The root is an extra value, numbered after the others, which is always 0.

part lemmas/trees, lemmas/pivots

import ./differences { Constraint, are_met, are_tight, item }
import ./problems { Choice, Span, are_valid, are_valid_spans, cost_of, max_size }

// No value in a tree is further than this from 0, since it adds up at most 2^56 rises, and each is
// an Int. Sums of a few such values still fit in an i128.
pub const max_moderate: i128 = 1 << 120

// How a value hangs from its parent: it's `rise` higher, and sends it `sent`. The constraint that
// joins them leads the way that the flow goes, or away from the root if there's none. That's what
// keeps the method from going in circles, as in Cunningham's strongly feasible trees.
data Link { parent: Int, rise: Int, sent: Int }

// What a tree is for: its links are `allowed` constraints, all of which the `start` meets.
pub spec data Setting { spans: List<Span>, allowed: List<Constraint>, start: List<Int> }

// What the links imply. Each node ranks above its parent, so they form no loop.
pub spec data Shape { ranks: List<Int>, values: List<Int> }

pub type Tree {
  links: List<Link>,
  pub readonly setting: ProofOnly<Setting>,
  pub readonly shape: ProofOnly<Shape>,
}

pub spec fn Tree.is_valid(self) -> Bool {
  @is_shaped() and @setting.is_valid(@links.size) and @is_allowed() and @spends_all()
}

// Each pivot makes this larger.
pub spec fn Tree.progress(self) -> (Int, Int) {
  (cost_of(@setting.spans, @shape.values), @shape.values.sum())
}

// Whether some of the constraints hold each value between these distances from its start.
pub spec fn has_ranges(
  constraints: [Constraint],
  start: [Int],
  below: [Int],
  above: [Int],
) -> Bool {
  below.size == start.size and above.size == start.size and every node, value in start {
    (any floor in constraints {
      floor.from == start.size and floor.to == node and floor.gap == value - below[node]
    })
      and any ceiling in constraints {
        ceiling.from == node and ceiling.to == start.size and ceiling.gap == -value - above[node]
      }
  }
}

// Hangs each value from the root: its margin above its start if it has a surplus, or else below.
pub fn Tree.new(
  spans: [Span],
  start: [Int],
  margins: [Int],
  allowed: ProofOnly<List<Constraint>>,
) -> Tree {
  spec setting = Setting { spans, allowed, start }
  proved require setting.is_valid(start.size), has_ranges(allowed, start, margins, margins)
  proved require every number in start + margins { -max_size <= number <= max_size }
  claim never panics
  claim result.is_valid() and result.setting == setting

  surpluses = find_surpluses(spans, start.size)
  links = List.filled_by(start.size, node => Link {
    parent: start.size,
    rise: if surpluses[node] > 0 {
      start[node] + margins[node]
    } else {
      start[node] - margins[node]
    },
    sent: surpluses[node],
  })

  spec shape = Shape { ranks: links.map(_ => 1), values: links.map(link => link.rise) }
  proof star_spends_all(spans, surpluses, links)
  Tree { links, setting: proof_only(setting), shape: proof_only(shape) }
}

fn find_surpluses(spans: [Span], size: Size) -> List<Int> {
  proved require are_valid_spans(spans, size)
  claim never panics
  claim result.size == size and are_surpluses(result, spans)

  var surpluses = List.filled(size, 0)
  for done, span in spans {
    invariant every surplus in surpluses {
      -spans[..done].sum(each => each.weight) <= surplus <= spans[..done].sum(each => each.weight)
    }

    proof savings_after_adding(surpluses, span.from, span.weight)
    surpluses[span.from] += span.weight
    proof savings_after_adding(surpluses, span.to, -span.weight)
    surpluses[span.to] -= span.weight
    proof cost_of_one_more(spans, done)
  }

  surpluses
}

// The values, with the root's last. Until they meet every constraint, they may not fit in an Int.
pub fn Tree.values(self) -> List<i128> {
  proved require @is_valid()
  claim terminates
  claim never panics
  claim @has_values(result)

  proof values_are_bounded(self)
  var values = List.filled(@links.size + 1, i128(0)), path = List<Int>()
  var is_known = List.filled(@links.size, false) + [true]
  for start in 0..@links.size {
    invariant @knows(values, is_known) and path.is_empty()

    var node = start
    while not is_known[node] {
      invariant 0 <= node <= @links.size and leads(@links, start, path, node)
      decreases @rank(node)

      path.push(node)
      node = @links[node].parent
    }

    for at, below in reverse path {
      invariant @knows(values, is_known) and is_known[path.get(at) else node]
      invariant every done in 0..start { is_known[done] }

      values[below] = values[@links[below].parent] + @links[below].rise
      is_known[below] = true
    }

    path.clear()
  }

  values
}

pub spec fn Tree.has_values(self, values: [i128]) -> Bool {
  values.size == @setting.start.size + 1
    and @shape.values.size == @setting.start.size
    and every node, value in values { value == item(@shape.values, node) and is_moderate(value) }
}

// The constraints that carry some flow.
pub fn Tree.used(self) -> List<Constraint> {
  proved require @is_valid()
  claim never panics
  claim @is_held_by(result)

  var found = List<Constraint>()
  for node, link in @links {
    if link.sent != 0 { found.push(link.constraint(node)) }
  }

  proof used_constraints_hold(self, found)
  found
}

// Whether these constraints are tight, and other values that meet them cost more by at least any
// slack that they leave in one. Those that leave none cost the same, and aren't lower if allowed.
pub spec fn Tree.is_held_by(self, used: [Constraint]) -> Bool {
  (every constraint in used { @setting.allowed.has(constraint) })
    and are_tight(used, @shape.values)
    and every other: Choice {
      if are_met(used, other.values) { @is_no_dearer_than(used, other.values) }
    }
}

pub spec fn Tree.is_no_dearer_than(self, used: [Constraint], other: [Int]) -> Bool {
  extra = cost_of(@setting.spans, other) - cost_of(@setting.spans, @shape.values)
  extra >= 0
    and (every constraint in used { constraint.excess(other) <= extra })
    and if are_tight(used, other) {
      extra == 0
        and if other.size == @shape.values.size and are_met(@setting.allowed, other) {
          every node, value in @shape.values { value <= other[node] }
        }
    }
}

// Takes the constraint into the tree, if the values break it. That closes a loop, so flow is sent
// around the loop until some link has no more to give up, and that link is dropped.
pub fn Tree.enforce(edit self, constraint: Constraint) {
  proved require @is_valid(), @setting.allowed.has(constraint)
  claim terminates
  claim never panics
  claim @is_valid() and @setting == old @setting
  claim if constraint.excess((old @shape).values) < 0 {
    @progress() > (old self).progress()
  } else {
    identical(self, old self)
  }

  Constraint { from, to, gap } = constraint
  var (before, from_value) = @climb(from)
  var (after, to_value) = @climb(to)
  if to_value - from_value >= gap { return }
  spec var apex = @links.size
  while not before.is_empty() and before.last() == after.last() {
    invariant is_path(@links, from, before, apex) and is_path(@links, to, after, apex)
    decreases before.size

    spec apex = before[before.size - 1]
    _ = before.pop()
    _ = after.pop()
  }

  // The flow comes down one side and goes up the other. In a tie, the first link that it meets
  // goes.
  proof flow_is_bounded(self)
  down = @weakest_going_down(before)
  up = @weakest_going_up(after)
  if down is some(weak) and weak.room <= (up?.room else weak.room) {
    @pivot(before, after, weak.at, Link { parent: to, rise: -gap, sent: weak.room })
  } else {
    proof some_link_gives_way(self, constraint, before, after, apex)
    weak = up else panic("no values could meet a loop that can carry any amount")
    @pivot(after, before, weak.at, Link { parent: from, rise: gap, sent: -weak.room })
  }
}

// The nodes from this one up to the root, which is left out, and this one's value.
fn Tree.climb(self, start: Int) -> (List<Int>, i128) {
  proved require @is_shaped(), 0 <= start <= @links.size
  claim terminates
  claim never panics
  claim is_path(@links, start, result.0, @links.size)
  claim result.1 == item(@shape.values, start) and is_moderate(result.1)

  proof values_are_bounded(self)
  var path = List<Int>(), node = start, value = i128(0)
  while node < @links.size {
    invariant every below in path { @rank(below) > @rank(node) }
    invariant value == item(@shape.values, start) - item(@shape.values, node)
    decreases @rank(node)

    path.push(node)
    value += @links[node].rise
    node = @links[node].parent
  }

  (path, value)
}

// A position in a path, and how much can cross the link there against its constraint.
data Weakest { at: Int, room: Int }

// Of the links that send something up, the highest of those that send the least.
fn Tree.weakest_going_down(self, path: [Int]) -> Weakest? {
  proved require every node in path { 0 <= node < @links.size }
  claim never panics
  claim is_weakest_going_down(@links, path, result)

  var weakest: Weakest? = none
  for at, node in path {
    room = @links[node].sent
    if 0 < room <= (weakest?.room else room) { weakest = Weakest { at, room } }
  }

  weakest
}

// Of the other links, the lowest of those that take the least down.
fn Tree.weakest_going_up(self, path: [Int]) -> Weakest? {
  proved require every node in path { 0 <= node < @links.size and @links[node].sent >= -max_size }
  claim never panics
  claim is_weakest_going_up(@links, path, 0, result)

  var weakest: Weakest? = none
  for at, node in reverse path {
    room = -@links[node].sent
    if 0 <= room <= (weakest?.room else room) { weakest = Weakest { at, room } }
  }

  weakest
}

// Hangs the first node of `near` by this link from the start of `far`, and drops the link at the
// position `dropped`. The links below that one are turned over.
fn Tree.pivot(edit self, near: [Int], far: [Int], dropped: Int, link: Link) {
  proved require @is_valid(), @can_pivot(near, far, dropped, link)
  claim never panics
  claim @is_valid() and @setting == old @setting and @progress() > (old self).progress()

  spec apex = @links[near[near.size - 1]].parent
  proof flow_is_bounded(self)
  proof sides_are_apart(self, near, far, dropped, link.parent)
  send(edit @links, near, -link.sent, proof_only(near[0]), proof_only(apex))
  send(edit @links, far, link.sent, proof_only(link.parent), proof_only(apex))
  spec middle = @links
  stem = near[..dropped + 1]
  rehang(edit @links, stem, link)
  @shape = proof_only((old self).shape_after(stem, link))
  proof pivot_keeps_shape(old self, self, middle, stem, link)
  proof pivot_keeps_allowed(old self, self, middle, near, far, dropped, link)
  proof pivot_makes_progress(old self, self, stem, link)
}

fn send(
  edit links: List<Link>,
  path: [Int],
  amount: Int,
  from: ProofOnly<Int>,
  to: ProofOnly<Int>,
) {
  proved require is_path(links, from, path, to), -max_size <= amount <= max_size
  proved require every node in path { -max_size <= links[node].sent <= max_size }
  claim never panics
  claim has_sent(old links, links, path, amount)
  claim every other: Choice {
    tolls(links, other.values)
      == tolls(old links, other.values) + toll(from, to, amount, other.values)
  }

  for done, node in path {
    invariant has_sent(old links, links, path[..done], amount)
    invariant every other: Choice {
      tolls(links, other.values)
        == tolls(old links, other.values) + toll(from, path.get(done) else to, amount, other.values)
    }

    spec before = links
    links[node].sent += amount
    proof tolls_after_change(before, links, node)
  }
}

fn rehang(edit links: List<Link>, stem: [Int], first: Link) {
  proved require stem.size > 0, is_path(links, stem[0], stem[..stem.size - 1], stem[stem.size - 1])
  proved require are_distinct(stem)
  proved require every node in stem { 0 <= node < links.size and links[node].can_turn() }
  claim never panics
  claim is_rehung(old links, links, stem, first)

  spec last = stem[stem.size - 1]
  claim every other: Choice {
    tolls(links, other.values) + (old links)[last].toll(last, other.values)
      == tolls(old links, other.values) + first.toll(stem[0], other.values)
  }

  var link = first
  for done, node in stem {
    invariant is_rehung(old links, links, stem[..done], first)
    invariant follows(old links, stem, first, done, link)
    invariant every other: Choice {
      tolls(links, other.values) - tolls(old links, other.values)
        == if done == 0 {
          0
        } else {
          first.toll(stem[0], other.values)
            - (old links)[stem[done - 1]].toll(stem[done - 1], other.values)
        }
    }

    spec before = links
    link = replace(edit links[node], link).turned(node)
    proof tolls_after_change(before, links, node)
  }
}

// This node's link, as seen from its other end.
fn Link.turned(self, node: Int) -> Link { Link { parent: node, rise: -@rise, sent: -@sent } }

fn Link.constraint(self, node: Int) -> Constraint {
  if @sent > 0 {
    Constraint { from: node, to: @parent, gap: -@rise }
  } else {
    Constraint { from: @parent, to: node, gap: @rise }
  }
}
