// The searches only keep the pins level with each other. This brings them back to a shift of 0.

import ./graphs { Graph }
import ./search_words { moves_pins_as_one }
import ./walks { has_no_negative_count, is_legal, shifted }

// Shifts every node by the same amount, which changes no count.
pub fn with_pins_at_zero(graph: Graph, shifts: [Int]) -> List<Int> {
  proved require has_no_negative_count(graph, shifts), moves_pins_as_one(graph, shifts)
  proved require every shift in shifts { -Int.max_value() <= 2 * shift <= Int.max_value() }
  claim never panics
  claim is_legal(graph, result) and shifted(graph, result) == shifted(graph, shifts)
  claim result == shifts or any pin in graph.pins {
    every node, shift in shifts { result[node] == shift - shifts[pin] }
  }

  pinned_shift = if graph.pins.first() is some(pin) { shifts[pin] } else { 0 }
  shifts.map(shift => shift - pinned_shift)
}
