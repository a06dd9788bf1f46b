// Why a tree's flow shows what's cheapest. Whatever the values are, their cost is a constant plus
// what the flow pays to cross its links.

part of trees

spec fn Setting.is_valid(self, size: Int) -> Bool {
  @start.size == size
    and are_valid_spans(@spans, size)
    and are_valid(@allowed, size + 1)
    and are_met(@allowed, @start)
}

spec fn Tree.rank(self, node: Int) -> Int { item(@shape.ranks, node) }

spec fn Tree.is_shaped(self) -> Bool {
  @shape.ranks.size == @links.size
    and @shape.values.size == @links.size
    and every node in 0..@links.size { @fits_at(node) }
}

spec fn Tree.fits_at(self, node: Int) -> Bool {
  link = @links.get(node) else return false
  0 <= link.parent <= @links.size
    and 0 <= @rank(link.parent) < @rank(node)
    and link.rise >= -Int.max_value()
    and item(@shape.values, node) == item(@shape.values, link.parent) + link.rise
}

spec fn Link.is_along(self, node: Int, constraint: Constraint) -> Bool {
  if @sent > 0 {
    constraint.from == node and constraint.to == @parent and constraint.gap == -@rise
  } else {
    constraint.from == @parent and constraint.to == node and constraint.gap == @rise
  }
}

// The slack that these values leave in its constraint.
spec fn Link.excess(self, node: Int, values: [Int]) -> Int {
  above = item(values, node) - item(values, @parent) - @rise
  if @sent > 0 { -above } else { above }
}

spec fn Link.is_among(self, node: Int, constraints: [Constraint]) -> Bool {
  any constraint in constraints { @is_along(node, constraint) }
}

spec fn Tree.is_allowed(self) -> Bool {
  every node, link in @links { link.is_among(node, @setting.allowed) }
}

// What it pays to send an amount between two values.
spec fn toll(from: Int, to: Int, amount: Int, values: [Int]) -> Int {
  amount * (item(values, to) - item(values, from))
}

spec fn Link.toll(self, node: Int, values: [Int]) -> Int { toll(node, @parent, @sent, values) }

spec fn toll_at(links: [Link], node: Int, values: [Int]) -> Int {
  links.get(node)?.toll(node, values) else 0
}

spec fn tolls(links: [Link], values: [Int]) -> Int {
  opaque
  range_list(0, links.size).sum(node => toll_at(links, node, values))
}

// Whether the flow spends every surplus.
spec fn Tree.spends_all(self) -> Bool { pays_for(@links, @setting.spans) }

spec fn pays_for(links: [Link], spans: [Span]) -> Bool {
  every other: Choice {
    cost_of(spans, other.values) == cost_of(spans, []) + tolls(links, other.values)
  }
}

proof fn tolls_after_change(before: [Link], after: [Link], changed: Int) {
  require 0 <= changed < before.size, after.size == before.size
  require every node, link in after { node == changed or link == before[node] }
  claim every other: Choice {
    tolls(after, other.values) - after[changed].toll(changed, other.values)
      == tolls(before, other.values) - before[changed].toll(changed, other.values)
  } by {
    sum_differs_at(
      range_list(0, before.size),
      changed,
      node => toll_at(after, node, other.values),
      node => toll_at(before, node, other.values),
    )
  }
}

spec fn saving_at(surpluses: [Int], node: Int, values: [Int]) -> Int {
  item(surpluses, node) * (item(values, node) - item(values, surpluses.size))
}

// What the surpluses save, by how far their values are above the root's.
spec fn savings(surpluses: [Int], values: [Int]) -> Int {
  opaque
  range_list(0, surpluses.size).sum(node => saving_at(surpluses, node, values))
}

spec fn are_surpluses(surpluses: [Int], spans: [Span]) -> Bool {
  every other: Choice {
    cost_of(spans, other.values) == cost_of(spans, []) - savings(surpluses, other.values)
  }
}

proof fn savings_after_adding(surpluses: [Int], changed: Int, more: Int) {
  require 0 <= changed < surpluses.size

  spec after = surpluses.with_item_at(changed, surpluses[changed] + more)
  claim every other: Choice {
    savings(after, other.values)
      == savings(surpluses, other.values) + toll(surpluses.size, changed, more, other.values)
  } by {
    sum_differs_at(
      range_list(0, surpluses.size),
      changed,
      node => saving_at(after, node, other.values),
      node => saving_at(surpluses, node, other.values),
    )
  }
}

proof fn cost_of_one_more(spans: [Span], done: Int) {
  require 0 <= done < spans.size
  claim cost_of(spans[..done + 1], []) == cost_of(spans[..done], []) + spans[done].cost([])
  claim every other: Choice {
    cost_of(spans[..done + 1], other.values)
      == cost_of(spans[..done], other.values) + spans[done].cost(other.values)
  }
}

proof fn star_spends_all(spans: [Span], surpluses: [Int], links: [Link]) {
  require are_surpluses(surpluses, spans), links.size == surpluses.size
  require every node, link in links { link.parent == links.size and link.sent == surpluses[node] }
  claim pays_for(links, spans)

  prove every other: Choice {
    tolls(links, other.values) == -savings(surpluses, other.values)
  } by {
    sum_same(
      range_list(0, links.size),
      node => toll_at(links, node, other.values),
      node => -saving_at(surpluses, node, other.values),
    )
  }
}

pub spec fn is_moderate(value: Int) -> Bool { -max_moderate <= value <= max_moderate }

// How many nodes rank no higher than this.
spec fn Tree.count_up_to(self, rank: Int) -> Int { @shape.ranks.count(each => each <= rank) }

// A node has fewer ancestors than there are nodes that rank no higher.
proof fn value_is_bounded(tree: Tree, node: Int) {
  require tree.is_shaped(), 0 <= node <= tree.links.size
  decreases tree.rank(node)

  spec most = tree.count_up_to(tree.rank(node)) * Int.max_value()
  claim -most <= item(tree.shape.values, node) <= most

  if node < tree.links.size {
    parent = tree.links[node].parent
    value_is_bounded(tree, parent)
  }
}

proof fn values_are_bounded(tree: Tree) {
  require tree.is_shaped()
  claim every node in 0..tree.links.size { is_moderate(tree.shape.values[node]) } by {
    value_is_bounded(tree, node)
  }
}

spec fn Tree.knows(self, values: [i128], is_known: [Bool]) -> Bool {
  values.size == @links.size + 1
    and is_known.size == values.size
    and is_known[@links.size]
    and every node, value in values { not is_known[node] or value == item(@shape.values, node) }
}

spec fn Tree.is_under(self, node: Int, top: Int) -> Bool {
  decreases max(@rank(node), 0)

  link = @links.get(node) else return false
  node == top or (0 <= @rank(link.parent) < @rank(node) and @is_under(link.parent, top))
}

proof fn subtree_ranks_higher(tree: Tree, node: Int, top: Int) {
  decreases max(tree.rank(node), 0)
  claim if tree.is_under(node, top) { tree.rank(node) >= tree.rank(top) }

  if tree.links.get(node) is some(link) and 0 <= tree.rank(link.parent) < tree.rank(node) {
    subtree_ranks_higher(tree, link.parent, top)
  }
}

// The values, with those under `top` raised by `distance`.
spec fn Tree.raised(self, values: [Int], top: Int, distance: Int) -> [Int] {
  opaque

  claim result.size == @links.size
  claim every node in 0..@links.size {
    result[node] == item(values, node) + if @is_under(node, top) { distance } else { 0 }
  }

  range_list(0, @links.size)
    .map(node => item(values, node) + if @is_under(node, top) { distance } else { 0 })
}

// Raising a subtree only stretches the link at its top.
proof fn raising_saves(tree: Tree, values: [Int], top: Int, distance: Int) {
  require tree.is_shaped(),
    tree.spends_all(),
    0 <= top < tree.links.size,
    values.size <= tree.links.size

  spec after = tree.raised(values, top, distance)
  claim cost_of(tree.setting.spans, after)
    == cost_of(tree.setting.spans, values) - tree.links[top].sent * distance

  subtree_ranks_higher(tree, tree.links[top].parent, top)
  prove every node, link in tree.links {
    item(after, node) - item(after, link.parent)
      == item(values, node) - item(values, link.parent) + if node == top { distance } else { 0 }
  }

  sum_differs_at(
    range_list(0, tree.links.size),
    top,
    node => toll_at(tree.links, node, after),
    node => toll_at(tree.links, node, values),
  )

  cost_by_tolls(tree, after)
  cost_by_tolls(tree, values)
}

proof fn cost_by_tolls(tree: Tree, values: [Int]) {
  require tree.spends_all()

  spec other = Choice { values }
  claim cost_of(tree.setting.spans, other.values)
    == cost_of(tree.setting.spans, []) + tolls(tree.links, other.values)
}

// A link carries its subtree's surplus, which is no more than all the weights.
proof fn flow_is_bounded(tree: Tree) {
  require tree.is_valid()
  claim every top, link in tree.links { -max_size <= link.sent <= max_size } by {
    raising_saves(tree, [], top, 1)
    cost_of_marks(tree.setting.spans, tree.raised([], top, 1))
  }
}

proof fn cost_of_marks(spans: [Span], marks: [Int]) {
  require every span in spans { span.weight >= 0 }
  require every mark in marks { 0 <= mark <= 1 }

  spec most = spans.sum(span => span.weight)
  claim -most <= cost_of(spans, marks) - cost_of(spans, []) <= most

  sum_le(spans, span => span.cost([]), span => span.cost(marks) + span.weight)
}

// What other values pay at one link, beyond what the tree's own do.
spec fn Tree.extra_at(self, node: Int, other: [Int]) -> Int {
  toll_at(@links, node, other) - toll_at(@links, node, @shape.values)
}

// Slack in a link that carries flow raises its toll, and nothing can make up for that.
proof fn slack_costs(tree: Tree, other: [Int]) {
  require tree.is_shaped(), tree.spends_all()
  require every node, link in tree.links { link.sent == 0 or link.excess(node, other) >= 0 }

  spec extra = cost_of(tree.setting.spans, other) - cost_of(tree.setting.spans, tree.shape.values)
  claim extra >= 0
  claim every node, link in tree.links { link.sent == 0 or link.excess(node, other) <= extra }
  claim extra == 0
    or any node, link in tree.links { link.sent != 0 and link.excess(node, other) > 0 }

  nodes = range_list(0, tree.links.size)
  cost_by_tolls(tree, other)
  cost_by_tolls(tree, tree.shape.values)
  prove extra == nodes.sum(node => tree.extra_at(node, other))
  prove every node, link in tree.links {
    tree.extra_at(node, other) == max(link.sent, -link.sent) * link.excess(node, other)
  }

  prove every node, link in tree.links {
    if link.sent == 0 or link.excess(node, other) == 0 {
      tree.extra_at(node, other) == 0
    } else {
      tree.extra_at(node, other) >= link.excess(node, other) > 0
    }
  }
}

// So a tree's progress has a limit.
pub proof fn start_costs_no_less(tree: Tree) {
  require tree.is_valid()
  claim tree.progress().0 <= cost_of(tree.setting.spans, tree.setting.start)
  claim tree.progress().1 <= tree.setting.start.size * max_moderate

  slack_costs(tree, tree.setting.start)
  values_are_bounded(tree)
  sum_bounds(tree.shape.values, value => value, -max_moderate, max_moderate)
}

// A link with no flow leads away from the root, so it holds its value no higher than it must be.
proof fn value_is_lowest(tree: Tree, other: [Int], node: Int) {
  require tree.is_shaped(), other.size == tree.links.size, 0 <= node <= tree.links.size
  require every each, link in tree.links {
    link.excess(each, other) == 0 or (link.sent == 0 and link.excess(each, other) > 0)
  }

  decreases tree.rank(node)
  claim item(tree.shape.values, node) <= item(other, node)

  if node < tree.links.size { value_is_lowest(tree, other, tree.links[node].parent) }
}

spec fn are_used(found: [Constraint], links: [Link]) -> Bool {
  (every node, link in links { link.sent == 0 or link.is_among(node, found) })
    and every constraint in found {
      any node, link in links { link.sent != 0 and link.is_along(node, constraint) }
    }
}

proof fn used_constraints_hold(tree: Tree, used: [Constraint]) {
  require tree.is_valid(), are_used(used, tree.links)
  claim tree.is_held_by(used)

  prove every other: Choice {
    if are_met(used, other.values) { tree.is_no_dearer_than(used, other.values) }
  } by {
    slack_costs(tree, other.values)
    if are_tight(used, other.values)
        and other.values.size == tree.links.size
        and are_met(tree.setting.allowed, other.values) {
      prove every node, value in tree.shape.values { value <= other.values[node] } by {
        value_is_lowest(tree, other.values, node)
      }
    }
  }
}
