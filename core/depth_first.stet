// A depth-first search over plain lists of successors, which may have loops.

type Step = enter(Int) | leave(Int)

pub spec fn are_nodes(nodes: [Int], node_count: Int) -> Bool {
  every node in nodes { 0 <= node < node_count }
}

// Searches from each start in turn, and lists a node once all its successors have been entered. It
// keeps its own stack, since a path can be far deeper than the call stack.
pub fn postorder(successors: [List<Int>], starts: [Int]) -> List<Int> {
  proved require are_nodes(starts, successors.size)
  proved require every nexts in successors { are_nodes(nexts, successors.size) }
  claim terminates
  claim never panics
  claim are_nodes(result, successors.size)
  claim every start in starts { result.has(start) }

  var order = List<Int>(), is_entered = List.filled(successors.size, false)
  var steps = starts.reversed().map(start => Step.enter(start))
  loop {
    invariant every waiting in steps {
      match waiting {
        :enter(node) | :leave(node) => 0 <= node < successors.size
      }
    }

    invariant every start in starts { is_entered[start] or steps.has(:enter(start)) }
    invariant every node in 0..successors.size {
      if is_entered[node] { order.has(node) or steps.has(:leave(node)) }
    }

    decreases (is_entered.count(flag => not flag), steps.size)

    step = steps.pop() else break
    match step {
      :enter(node) => {
        if is_entered[node] { continue }
        is_entered[node] = true
        steps.push(:leave(node))
        steps.append(successors[node].reversed().map(next => Step.enter(next)))
      }
      :leave(node) => order.push(node)
    }
  }

  order
}
