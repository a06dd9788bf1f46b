// Sends each node's surplus along arcs to the nodes that are short, as far as that's possible. An
// open arc can carry any amount, and what it carries can be sent back.

part lemmas/flows

pub data Arc { from: Int, to: Int }

// What each arc carries, and what each node has left to send. A negative surplus is a shortage.
pub data Flow { amounts: List<Int>, surpluses: List<Int> }

// One way to cross an arc.
data Link { arc: Int, from: Int, to: Int, is_forward: Bool }

pub spec fn are_arcs(arcs: [Arc], node_count: Int) -> Bool {
  every arc in arcs { 0 <= arc.from < node_count and 0 <= arc.to < node_count }
}

pub spec fn unsent(surpluses: [Int]) -> Int { surpluses.sum(surplus => max(surplus, 0)) }

// Whether only open arcs carry anything, and each has room in an Int for all that's still unsent.
pub spec fn Flow.is_valid(self, arcs: [Arc], is_open: [Bool]) -> Bool {
  @amounts.size == arcs.size
    and is_open.size == arcs.size
    and are_arcs(arcs, @surpluses.size)
    and (every surplus in @surpluses { surplus >= -Int.max_value() })
    and every at, amount in @amounts {
      0 <= amount <= Int.max_value() - unsent(@surpluses) and (amount == 0 or is_open[at])
    }
}

pub spec fn Arc.sent_from(self, node: Int, amount: Int) -> Int {
  (if @from == node { amount } else { 0 }) - (if @to == node { amount } else { 0 })
}

pub spec fn sent_along(arcs: [Arc], amounts: [Int], at: Int, node: Int) -> Int {
  arcs.get(at)?.sent_from(node, amounts.get(at) else 0) else 0
}

// What a node has sent, less what it has received.
pub spec fn sent(arcs: [Arc], amounts: [Int], node: Int) -> Int {
  opaque
  range_list(0, arcs.size).sum(at => sent_along(arcs, amounts, at, node))
}

pub proof fn sent_after_adding(arcs: [Arc], amounts: [Int], at: Int, more: Int) {
  require amounts.size == arcs.size, 0 <= at < arcs.size

  spec after = amounts.with_item_at(at, amounts[at] + more)
  claim every node: Int {
    sent(arcs, after, node) == sent(arcs, amounts, node) + arcs[at].sent_from(node, more)
  } by {
    sum_differs_at(
      range_list(0, arcs.size),
      at,
      arc => sent_along(arcs, after, arc, node),
      arc => sent_along(arcs, amounts, arc, node),
    )
  }
}

// Whether each node's surplus has changed only by what it has sent and received since `earlier`.
pub spec fn Flow.conserves(self, earlier: Flow, arcs: [Arc]) -> Bool {
  earlier.surpluses.size == @surpluses.size and every node, surplus in @surpluses {
    surplus + sent(arcs, @amounts, node)
      == earlier.surpluses[node] + sent(arcs, earlier.amounts, node)
  }
}

// Whether none of the marked nodes is short, and nothing can be sent from them to any other.
pub spec fn Flow.is_stuck_in(self, arcs: [Arc], is_open: [Bool], is_stuck: [Bool]) -> Bool {
  @is_valid(arcs, is_open)
    and is_stuck.size == @surpluses.size
    and (every node, surplus in @surpluses { surplus >= 0 or not is_stuck[node] })
    and every at, arc in arcs {
      if is_stuck[arc.from] {
        is_stuck[arc.to] or not is_open[at]
      } else {
        not is_stuck[arc.to] or @amounts[at] == 0
      }
    }
}

// Sends all that it can, and marks the nodes that are stuck: those that still have a surplus, and
// those that it can reach. As in Edmonds and Karp's method it takes the paths with the fewest
// links, so its time doesn't depend on the amounts.
pub fn Flow.settle(edit self, arcs: [Arc], is_open: [Bool]) -> List<Bool> {
  proved require @is_valid(arcs, is_open)
  claim terminates
  claim never panics
  claim @conserves(old self, arcs)
  claim @is_stuck_in(arcs, is_open, result)
  claim every node, surplus in @surpluses { surplus <= 0 or result[node] }

  var links = @links_by_node(arcs, is_open)
  var is_stuck = List.filled(links.size, false)
  for source in 0..@surpluses.size {
    invariant @has_links(links, arcs, is_open) and @is_stuck_in(arcs, is_open, is_stuck)
    invariant @conserves(old self, arcs)
    invariant every node in 0..source { @surpluses[node] <= 0 or is_stuck[node] }

    while @surpluses[source] > 0 and not is_stuck[source] {
      invariant @has_links(links, arcs, is_open) and @is_stuck_in(arcs, is_open, is_stuck)
      invariant @conserves(old self, arcs)
      invariant every node in 0..source { @surpluses[node] <= 0 or is_stuck[node] }
      decreases @surpluses[source]

      path =
        @find_path(links, source, edit is_stuck, proof_only(arcs), proof_only(is_open)) else break
      @add_ways_back(path, edit links, proof_only(arcs), proof_only(is_open))
      @send(path, proof_only(arcs), proof_only(is_open))
    }
  }

  is_stuck
}

// The links that leave each node. Most arcs never carry anything, so they get no link back until
// they do.
fn Flow.links_by_node(self, arcs: [Arc], is_open: [Bool]) -> List<List<Link>> {
  proved require @is_valid(arcs, is_open)
  claim never panics
  claim @has_links(result, arcs, is_open)

  var links = List.filled(@surpluses.size, List<Link>())
  for at, arc in arcs {
    invariant links.size == @surpluses.size and are_real_links(links, arcs, is_open)

    if not is_open[at] { continue }
    link = Link { arc: at, from: arc.from, to: arc.to, is_forward: true }
    links[arc.from].push(link)
    if @amounts[at] > 0 { links[arc.to].push(link.turned()) }
  }

  links
}

fn Flow.add_ways_back(
  self,
  path: Path,
  edit links: List<List<Link>>,
  arcs: ProofOnly<List<Arc>>,
  is_open: ProofOnly<List<Bool>>,
) {
  proved require @has_links(links, arcs, is_open), @can_use(path.links, arcs, is_open)
  claim never panics
  claim @has_links(links, arcs, is_open)
  claim every link in path.links { has_link(links, arcs[link.arc].to, link.arc, false) }

  for link in path.links {
    if @amounts[link.arc] == 0 { links[link.to].push(link.turned()) }
  }
}

fn Link.turned(self) -> Link {
  Link { arc: @arc, from: @to, to: @from, is_forward: not @is_forward }
}

// Its links are listed from the target back to the source.
data Path { source: Int, target: Int, links: List<Link> }

// Searches breadth first for a node that's short. If there's none, all that it reached are stuck.
fn Flow.find_path(
  self,
  links: [List<Link>],
  source: Int,
  edit is_stuck: List<Bool>,
  arcs: ProofOnly<List<Arc>>,
  is_open: ProofOnly<List<Bool>>,
) -> Path? {
  proved require @has_links(links, arcs, is_open), @is_stuck_in(arcs, is_open, is_stuck)
  proved require 0 <= source < links.size, @surpluses[source] > 0, not is_stuck[source]
  claim terminates
  claim never panics
  claim @is_stuck_in(arcs, is_open, is_stuck)
  claim every node, was_stuck in old is_stuck { is_stuck[node] or not was_stuck }
  claim if result is some(path) {
    path.source == source
      and @is_worth_sending(path)
      and @can_use(path.links, arcs, is_open)
      and are_all_marked(path.links, is_stuck, false)
  } else {
    is_stuck[source]
  }

  var is_seen = copy is_stuck, queue: List<Int> = [source], tree = List<Link>(), done = 0
  is_seen[source] = true
  while done < queue.size {
    invariant @is_searching(queue, tree, is_seen, is_stuck) and queue[0] == source
    invariant @can_use(tree, arcs, is_open)
    invariant 0 <= done <= queue.size
      and every node in queue[..done] { @leads_within(links[node], is_seen) }
    decreases is_seen.count(flag => not flag) + queue.size - done

    spec node = queue[done]
    spec finished = queue[..done]
    spec total = is_seen.count(flag => not flag) + queue.size
    for tried, link in links[queue[done]] {
      invariant @is_searching(queue, tree, is_seen, is_stuck) and queue[0] == source
      invariant @can_use(tree, arcs, is_open)
      invariant done < queue.size and queue[done] == node and queue[..done] == finished
      invariant every earlier in finished { @leads_within(links[earlier], is_seen) }
      invariant @leads_within(links[node][..tried], is_seen)
      invariant is_seen.count(flag => not flag) + queue.size == total

      if is_seen[link.to] or not (link.is_forward or @amounts[link.arc] > 0) { continue }
      is_seen[link.to] = true
      queue.push(link.to)
      tree.push(link)
      if @surpluses[link.to] < 0 { return trace_back(tree, queue) }
    }

    done += 1
  }

  is_stuck = is_seen
  none
}

// The path from a tree's first node to its last.
fn trace_back(tree: [Link], nodes: [Int]) -> Path {
  proved require is_tree(tree, nodes), repeats_no_arc(tree)
  claim never panics
  claim result.source == nodes[0] and result.target == nodes[tree.size]
  claim leads_back(result.target, result.links, result.source) and repeats_no_arc(result.links)
  claim every link in result.links { tree.has(link) }

  (source, target) = (nodes[0], nodes[tree.size])
  var links = List<Link>(), node = target
  for at, link in reverse tree {
    invariant nodes[..at + 1].has(node)
      and leads_back(target, links, node)
      and repeats_no_arc(links)
    invariant every taken in links { tree[at..].has(taken) }

    if link.to != node { continue }
    links.push(link)
    node = link.from
  }

  Path { source, target, links }
}

// Sends as much as the source has, the target needs and the links allow.
fn Flow.send(edit self, path: Path, arcs: ProofOnly<List<Arc>>, is_open: ProofOnly<List<Bool>>) {
  proved require @is_valid(arcs, is_open),
    @is_worth_sending(path),
    @can_use(path.links, arcs, is_open)
  claim never panics
  claim @is_valid(arcs, is_open) and @conserves(old self, arcs)
  claim 0 <= @surpluses[path.source] < (old @surpluses)[path.source]
  claim @surpluses[path.target] <= 0
  claim every node, surplus in @surpluses {
    node == path.source or node == path.target or surplus == (old @surpluses)[node]
  }

  claim every arc, amount in @amounts {
    amount == (old @amounts)[arc] or any link in path.links { link.arc == arc }
  }

  var amount = min(@surpluses[path.source], -@surpluses[path.target])
  for at, link in path.links {
    invariant 0 < amount <= min(@surpluses[path.source], -@surpluses[path.target])
    invariant every done in path.links[..at] { done.is_forward or amount <= @amounts[done.arc] }

    if not link.is_forward { amount = min(amount, @amounts[link.arc]) }
  }

  prove amount <= unsent(@surpluses)
  for at, link in path.links {
    invariant every arc, carried in @amounts {
      0 <= carried <= (old @amounts)[arc] + amount
        and (carried == (old @amounts)[arc] or any done in 0..at { path.links[done].arc == arc })
    }

    invariant every node in 0..@surpluses.size {
      sent(arcs, @amounts, node) - sent(arcs, old @amounts, node)
        == (if node == node_before(path.target, path.links, at) { amount } else { 0 })
          - (if node == path.target { amount } else { 0 })
    }

    change = if link.is_forward { amount } else { -amount }
    proof sent_after_adding(arcs, @amounts, link.arc, change)
    @amounts[link.arc] += change
  }

  @surpluses[path.source] -= amount
  @surpluses[path.target] += amount
}
