// The facts behind the claims of flows.stet.

part of flows

// Whether the link crosses an open arc, in the direction that it says.
spec fn Link.is_on(self, arcs: [Arc], is_open: [Bool]) -> Bool {
  0 <= @arc < arcs.size
    and is_open.get(@arc) == true
    and if @is_forward {
      @from == arcs[@arc].from and @to == arcs[@arc].to
    } else {
      @from == arcs[@arc].to and @to == arcs[@arc].from
    }
}

spec fn has_link(links: [List<Link>], node: Int, arc: Int, is_forward: Bool) -> Bool {
  0 <= node < links.size
    and any link in links[node] { link.arc == arc and link.is_forward == is_forward }
}

spec fn are_real_links(links: [List<Link>], arcs: [Arc], is_open: [Bool]) -> Bool {
  every node, leaving in links {
    every link in leaving { link.from == node and link.is_on(arcs, is_open) }
  }
}

// Whether every way to cross the arc `at` is listed.
spec fn Flow.is_linked(self, links: [List<Link>], arcs: [Arc], is_open: [Bool], at: Int) -> Bool {
  require 0 <= at < arcs.size, is_open.size == arcs.size, @amounts.size == arcs.size

  (not is_open[at] or has_link(links, arcs[at].from, at, true))
    and (@amounts[at] == 0 or has_link(links, arcs[at].to, at, false))
}

spec fn Flow.has_links(self, links: [List<Link>], arcs: [Arc], is_open: [Bool]) -> Bool {
  @is_valid(arcs, is_open)
    and links.size == @surpluses.size
    and are_real_links(links, arcs, is_open)
    and every at in 0..arcs.size { @is_linked(links, arcs, is_open, at) }
}

// Whether each link can take something, and has an arc to itself.
spec fn Flow.can_use(self, links: [Link], arcs: [Arc], is_open: [Bool]) -> Bool {
  (every link in links { link.is_on(arcs, is_open) and @can_cross(link) }) and repeats_no_arc(links)
}

spec fn Flow.can_cross(self, link: Link) -> Bool {
  link.is_forward or (@amounts.get(link.arc) else 0) > 0
}

spec fn are_all_marked(links: [Link], marks: [Bool], mark: Bool) -> Bool {
  every link in links { marks.get(link.from) == mark and marks.get(link.to) == mark }
}

spec fn Flow.leads_within(self, links: [Link], is_seen: [Bool]) -> Bool {
  every link in links { not @can_cross(link) or is_seen.get(link.to) == true }
}

// What holds between the steps of the breadth-first search.
spec fn Flow.is_searching(
  self,
  queue: [Int],
  tree: [Link],
  is_seen: [Bool],
  is_stuck: [Bool],
) -> Bool {
  is_seen.size == @surpluses.size
    and is_stuck.size == is_seen.size
    and is_tree(tree, queue)
    and are_all_marked(tree, is_seen, true)
    and are_all_marked(tree, is_stuck, false)
    and (every node in queue {
      0 <= node < is_seen.size and is_seen[node] and not is_stuck[node]
    })
    and every node, surplus in @surpluses {
      if is_seen[node] {
        surplus >= 0 and (is_stuck[node] or queue.has(node))
      } else {
        not is_stuck[node]
      }
    }
}

spec fn repeats_no_arc(links: [Link]) -> Bool {
  every a in 0..links.size {
    every b in 0..a { links[a].arc != links[b].arc }
  }
}

// Whether `nodes` lists the root and then each link's end, and each link starts at an earlier node.
spec fn is_tree(links: [Link], nodes: [Int]) -> Bool {
  nodes.size == links.size + 1
    and every at, link in links { link.to == nodes[at + 1] and nodes[..at + 1].has(link.from) }
}

// The node that's this many links back from the target.
spec fn node_before(target: Int, links: [Link], count: Int) -> Int {
  if 0 < count <= links.size { links[count - 1].from } else { target }
}

spec fn leads_back(target: Int, links: [Link], source: Int) -> Bool {
  (every at, link in links { link.to == node_before(target, links, at) })
    and node_before(target, links, links.size) == source
}

spec fn Flow.is_worth_sending(self, path: Path) -> Bool {
  (@surpluses.get(path.source) else 0) > 0
    and (@surpluses.get(path.target) else 0) < 0
    and leads_back(path.target, path.links, path.source)
}
