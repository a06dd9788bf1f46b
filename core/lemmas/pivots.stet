// Why a pivot leaves a valid tree, and why no tree can come back.

part of trees

// Whether the path's nodes are the start, its parent and so on, up to but not including the end.
spec fn leads(links: [Link], start: Int, path: [Int], end: Int) -> Bool {
  (path.get(0) else end) == start and every at, node in path {
    0 <= node < links.size and links[node].parent == (path.get(at + 1) else end)
  }
}

spec fn are_distinct(nodes: [Int]) -> Bool {
  every a in 0..nodes.size {
    every b in 0..a { nodes[a] != nodes[b] }
  }
}

spec fn is_path(links: [Link], start: Int, path: [Int], end: Int) -> Bool {
  leads(links, start, path, end) and are_distinct(path)
}

spec fn sent_at(links: [Link], path: [Int], at: Int) -> Int {
  links.get(item(path, at))?.sent else 0
}

spec fn is_weakest_going_down(links: [Link], path: [Int], weakest: Weakest?) -> Bool {
  weak = weakest else return every at in 0..path.size { sent_at(links, path, at) <= 0 }
  0 <= weak.at < path.size
    and 0 < weak.room == sent_at(links, path, weak.at)
    and every at in 0..path.size {
      sent_at(links, path, at) <= 0 or sent_at(links, path, at) >= weak.room + Int(at > weak.at)
    }
}

spec fn is_weakest_going_up(links: [Link], path: [Int], first: Int, weakest: Weakest?) -> Bool {
  weak = weakest else return every at in first..path.size { sent_at(links, path, at) > 0 }
  first <= weak.at < path.size
    and 0 <= weak.room == -sent_at(links, path, weak.at)
    and every at in first..path.size {
      sent_at(links, path, at) > 0 or -sent_at(links, path, at) >= weak.room + Int(at < weak.at)
    }
}

// How far the start is above the tree's values at a node.
spec fn Tree.lag(self, node: Int) -> Int { item(@setting.start, node) - item(@shape.values, node) }

// The start meets each link's constraint, so its lead can only grow along it.
proof fn lag_grows(tree: Tree, start: Int, path: [Int], end: Int, is_upward: Bool) {
  require tree.is_valid(), leads(tree.links, start, path, end)
  require every at in 0..path.size { (sent_at(tree.links, path, at) > 0) == is_upward }
  decreases path.size
  claim if is_upward { tree.lag(start) <= tree.lag(end) } else { tree.lag(end) <= tree.lag(start) }

  if path.size > 0 {
    lag_grows(tree, tree.links[start].parent, path[1..], end, is_upward)
  }
}

// If every constraint on the loop led the same way, the start couldn't meet them all.
proof fn some_link_gives_way(
  tree: Tree,
  broken: Constraint,
  before: [Int],
  after: [Int],
  apex: Int,
) {
  require tree.is_valid(), tree.setting.allowed.has(broken), broken.excess(tree.shape.values) < 0
  require leads(tree.links, broken.from, before, apex), leads(tree.links, broken.to, after, apex)

  spec is_open = is_weakest_going_down(tree.links, before, none)
    and is_weakest_going_up(tree.links, after, 0, none)
  claim not is_open

  if is_open {
    lag_grows(tree, broken.from, before, apex, false)
    lag_grows(tree, broken.to, after, apex, true)
  }
}

// Whether the paths meet only at their ends, with `near` not empty.
spec fn are_sides(links: [Link], near: [Int], far: [Int], far_start: Int) -> Bool {
  near.size > 0
    and 0 <= near[near.size - 1] < links.size
    and is_path(links, near[0], near, links[near[near.size - 1]].parent)
    and is_path(links, far_start, far, links[near[near.size - 1]].parent)
    and far.last() != near.last()
}

// Whether the link is allowed but broken, and sending its amount around the loop leaves the other
// links on their constraints. Those that are turned over have to be on them once they're turned.
spec fn Tree.can_pivot(self, near: [Int], far: [Int], dropped: Int, link: Link) -> Bool {
  are_sides(@links, near, far, link.parent)
    and 0 <= dropped < near.size
    and 0 <= link.parent <= @links.size
    and link.rise >= -Int.max_value()
    and link.is_among(near[0], @setting.allowed)
    and link.excess(near[0], @shape.values) < 0
    and link.sent == sent_at(@links, near, dropped)
    and (every at in 0..near.size {
      sent = sent_at(@links, near, at)
      at == dropped or (sent > 0) == if at < dropped { sent >= link.sent } else { sent > link.sent }
    })
    and every at in 0..far.size {
      (sent_at(@links, far, at) > 0) == (sent_at(@links, far, at) + link.sent > 0)
    }
}

// A node of a path is under another node if the path passes that one later, or ends under it.
proof fn path_is_under(tree: Tree, start: Int, path: [Int], end: Int, top: Int, at: Int) {
  require tree.is_shaped(), leads(tree.links, start, path, end), 0 <= at <= path.size
  decreases path.size - at

  spec node = path.get(at) else end
  claim tree.is_under(node, top)
    == (tree.is_under(end, top) or any later in at..path.size { path[later] == top })
  claim at == path.size or tree.rank(node) > tree.rank(end)

  if at < path.size { path_is_under(tree, start, path, end, top, at + 1) }
}

// Whether the stem leads up to its last node, whose subtree doesn't hold the new parent.
spec fn Tree.can_rehang(self, stem: [Int], parent: Int) -> Bool {
  stem.size > 0
    and are_distinct(stem)
    and leads(@links, stem[0], stem[..stem.size - 1], stem[stem.size - 1])
    and (every node in stem {
      0 <= node < @links.size and @is_under(node, stem[stem.size - 1])
    })
    and 0 <= parent <= @links.size
    and not @is_under(parent, stem[stem.size - 1])
}

proof fn sides_are_apart(tree: Tree, near: [Int], far: [Int], dropped: Int, parent: Int) {
  require tree.is_shaped(), are_sides(tree.links, near, far, parent)
  require 0 <= dropped < near.size, 0 <= parent <= tree.links.size
  claim every node in far { not near.has(node) }
  claim tree.can_rehang(near[..dropped + 1], parent)

  (highest, top) = (near[near.size - 1], near[dropped])
  apex = tree.links[highest].parent
  prove every at, node in near { tree.is_under(node, highest) } by {
    path_is_under(tree, near[0], near, apex, highest, at)
  }

  prove every at, node in far { tree.rank(node) > tree.rank(apex) } by {
    path_is_under(tree, parent, far, apex, highest, at)
  }

  prove every at, node in far { node != highest } by {
    prove at == far.size - 1 or tree.rank(far[at + 1]) > tree.rank(apex)
  }

  subtree_ranks_higher(tree, apex, highest)
  prove every at, node in far { not tree.is_under(node, highest) } by {
    path_is_under(tree, parent, far, apex, highest, at)
  }

  prove every at in 0..dropped + 1 { tree.is_under(near[at], top) } by {
    path_is_under(tree, near[0], near, apex, top, at)
  }

  path_is_under(tree, near[0], near, apex, top, dropped)
  subtree_ranks_higher(tree, apex, top)
  path_is_under(tree, parent, far, apex, top, 0)
}

// Whether the links on the path send this much more, and nothing else has changed.
spec fn has_sent(before: [Link], after: [Link], path: [Int], amount: Int) -> Bool {
  after.size == before.size and every node, link in after {
    link.parent == before[node].parent
      and link.rise == before[node].rise
      and link.sent == before[node].sent + if path.has(node) { amount } else { 0 }
  }
}

spec fn Link.can_turn(self) -> Bool { @rise >= -Int.max_value() and @sent >= -Int.max_value() }

// Whether the link is the one that the stem's node at this position gets.
spec fn follows(before: [Link], stem: [Int], first: Link, at: Int, link: Link) -> Bool {
  if at == 0 { return link == first }
  below = before.get(item(stem, at - 1)) else return false
  link.parent == item(stem, at - 1) and link.rise == -below.rise and link.sent == -below.sent
}

spec fn is_rehung(before: [Link], after: [Link], stem: [Int], first: Link) -> Bool {
  after.size == before.size
    and (every at, node in stem {
      0 <= node < after.size and follows(before, stem, first, at, after[node])
    })
    and every node, link in after { stem.has(node) or link == before[node] }
}

// How far the subtree has to rise for the link to be tight.
spec fn Tree.distance(self, stem: [Int], link: Link) -> Int {
  item(@shape.values, link.parent) + link.rise - item(@shape.values, item(stem, 0))
}

// The stem ranks just above its new parent, and the rest of the subtree above the stem.
spec fn Tree.rank_after(self, stem: [Int], parent: Int, node: Int) -> Int {
  if stem.find(node) is some(at) { return @rank(parent) + 1 + at }
  @rank(node)
    + if @is_under(node, item(stem, stem.size - 1)) { @rank(parent) + stem.size } else { 0 }
}

spec fn Tree.shape_after(self, stem: [Int], link: Link) -> Shape {
  Shape {
    ranks: range_list(0, @links.size).map(node => @rank_after(stem, link.parent, node)),
    values: @raised(@shape.values, item(stem, stem.size - 1), @distance(stem, link)),
  }
}

proof fn pivot_keeps_shape(before: Tree, after: Tree, middle: [Link], stem: [Int], link: Link) {
  require before.is_shaped(), before.can_rehang(stem, link.parent), link.rise >= -Int.max_value()
  require middle.size == before.links.size
  require every node, each in middle {
    each.parent == before.links[node].parent and each.rise == before.links[node].rise
  }

  require is_rehung(middle, after.links, stem, link), after.shape == before.shape_after(stem, link)
  claim after.is_shaped()

  top = stem[stem.size - 1]
  base = before.rank(link.parent)
  prove base >= 0
  prove every at, node in stem { after.rank(node) == base + 1 + at }

  prove every node in 0..before.links.size + 1 {
    item(after.shape.values, node)
      == item(before.shape.values, node)
        + if before.is_under(node, top) { before.distance(stem, link) } else { 0 }
  }

  prove every at, node in stem { after.fits_at(node) } by {
    if at > 0 {
      prove before.fits_at(stem[at - 1]) and before.links[stem[at - 1]].parent == node
    }
  }

  prove every node in 0..before.links.size {
    if not stem.has(node) { after.fits_at(node) }
  }
}

proof fn pivot_keeps_allowed(
  before: Tree,
  after: Tree,
  middle: [Link],
  near: [Int],
  far: [Int],
  dropped: Int,
  link: Link,
) {
  require before.is_allowed(),
    before.can_pivot(near, far, dropped, link),
    after.setting == before.setting
  require every node in far { not near.has(node) }
  require middle.size == before.links.size
  require every node, each in middle {
    each.parent == before.links[node].parent
      and each.rise == before.links[node].rise
      and each.sent
        == before.links[node].sent
          + if near.has(node) { -link.sent } else if far.has(node) { link.sent } else { 0 }
  }

  spec stem = near[..dropped + 1]

  require is_rehung(middle, after.links, stem, link)

  claim after.is_allowed()

  allowed = before.setting.allowed
  prove every at, node in near { after.links[node].is_among(node, allowed) } by {
    if at > dropped {
      prove not stem.has(node)
      prove sent_at(before.links, near, at) == before.links[node].sent
    } else if at > 0 {
      prove sent_at(before.links, near, at - 1) == before.links[near[at - 1]].sent
    }
  }
}

// Either some flow moves and the cost goes up, or none does and the subtree rises.
proof fn pivot_makes_progress(before: Tree, after: Tree, stem: [Int], link: Link) {
  require before.is_shaped(), before.spends_all(), before.can_rehang(stem, link.parent)
  require link.sent == before.links[stem[stem.size - 1]].sent
  require link.excess(stem[0], before.shape.values) < 0
  require after.setting == before.setting, after.shape == before.shape_after(stem, link)
  claim after.progress() > before.progress()

  (top, distance) = (stem[stem.size - 1], before.distance(stem, link))
  raising_saves(before, before.shape.values, top, distance)
  if link.sent == 0 {
    prove every node, value in after.shape.values { value >= before.shape.values[node] }
  }
}
