// Sends each node's surplus along arcs to the nodes that are short, as far as that's possible. An
// open arc can carry any amount, and what it carries can be sent back.

pub data Arc { from: Int, to: Int }

// What each arc carries, and what each node has left to send. A negative surplus is a shortage.
pub data Flow { amounts: List<Int>, surpluses: List<Int> }

// One way to cross an arc.
data Link { arc: Int, from: Int, to: Int, is_forward: Bool }

// Sends all that it can, and marks the nodes that are stuck: those that still have a surplus, and
// those that it can reach. As in Edmonds and Karp's method it takes the paths with the fewest
// links, so its time doesn't depend on the amounts.
pub fn Flow.settle(edit self, arcs: [Arc], is_open: [Bool]) -> List<Bool> {
  var links = @links_by_node(arcs, is_open)
  var is_stuck = List.filled(links.size, false)
  for source in 0..links.size {
    while @surpluses[source] > 0 and not is_stuck[source] {
      path = @find_path(links, source, edit is_stuck) else break
      @add_ways_back(path, edit links)
      @send(path)
    }
  }

  is_stuck
}

// The links that leave each node. Most arcs never carry anything, so they get no link back until
// they do.
fn Flow.links_by_node(self, arcs: [Arc], is_open: [Bool]) -> List<List<Link>> {
  var links = List.filled(@surpluses.size, List<Link>())
  for at, arc in arcs {
    if not is_open[at] { continue }
    link = Link { arc: at, from: arc.from, to: arc.to, is_forward: true }
    links[arc.from].push(link)
    if @amounts[at] > 0 { links[arc.to].push(link.turned()) }
  }

  links
}

fn Flow.add_ways_back(self, path: Path, edit links: List<List<Link>>) {
  for link in path.links {
    if @amounts[link.arc] == 0 { links[link.to].push(link.turned()) }
  }
}

fn Link.turned(self) -> Link {
  Link { arc: @arc, from: @to, to: @from, is_forward: not @is_forward }
}

// Its links are listed from the target back to the source.
data Path { source: Int, target: Int, links: List<Link> }

// Searches breadth first for a node that's short. If there's none, all that it reached are stuck.
fn Flow.find_path(self, links: [List<Link>], source: Int, edit is_stuck: List<Bool>) -> Path? {
  var is_seen = copy is_stuck, queue: List<Int> = [source], tree = List<Link>(), done = 0
  is_seen[source] = true
  while done < queue.size {
    for link in links[queue[done]] {
      if is_seen[link.to] or not (link.is_forward or @amounts[link.arc] > 0) { continue }
      is_seen[link.to] = true
      queue.push(link.to)
      tree.push(link)
      if @surpluses[link.to] < 0 { return trace_back(tree, source, link.to) }
    }

    done += 1
  }

  is_stuck = is_seen
  none
}

fn trace_back(tree: [Link], source: Int, target: Int) -> Path {
  var links = List<Link>(), node = target
  for link in reverse tree {
    if link.to != node { continue }
    links.push(link)
    node = link.from
  }

  Path { source, target, links }
}

// Sends as much as the source has, the target needs and the links allow.
fn Flow.send(edit self, path: Path) {
  var amount = min(@surpluses[path.source], -@surpluses[path.target])
  for link in path.links {
    if not link.is_forward { amount = min(amount, @amounts[link.arc]) }
  }

  for link in path.links {
    @amounts[link.arc] += if link.is_forward { amount } else { -amount }
  }

  @surpluses[path.source] -= amount
  @surpluses[path.target] += amount
}
