// Why a search ends. Each sweep but the last raises some label, and while the reasons form no
// impossible cycle, no shift can be more than twice the number of nodes.

part of candidates

// How much further the shifts can rise, and then the finishes. Every change to a label uses some.
spec fn Search.room(self, length: Int) -> (Int, Int) {
  top = 2 * @labels.size
  (@labels.sum(label => top - label.shift), @labels.sum(label => length - label.finish))
}

// The shifts at some point in a search. When a node is raised, its depth becomes one more than that
// of its reason's node.
spec data Ascent { shifts: List<Int>, depths: List<Int> }

// Whether `node` is at most `gap` above `base`, and exactly that only if it's deeper. So a node can
// only rest on itself with a gap of more than 0, which makes every cycle of reasons impossible.
spec fn Ascent.rests_on(self, node: Int, base: Int, gap: Int) -> Bool {
  require @depths.size == @shifts.size, 0 <= node < @shifts.size

  0 <= base < @shifts.size
    and @shifts[node] <= @shifts[base] + gap
    and (@shifts[node] < @shifts[base] + gap or @depths[node] > @depths[base])
}

// Whether each node either rests on its reason, or has none and is no higher than a floor can be.
spec fn Ascent.follows(self, reasons: [Reason?]) -> Bool {
  @shifts.size == reasons.size and @depths.size == reasons.size and every node, entry in reasons {
    match entry {
      some(reason) => reason.gap <= 1 and @rests_on(node, reason.node, reason.gap)
      none => @shifts[node] <= reasons.size
    }
  }
}

spec fn Ascent.explains(self, labels: [Label], reasons: [Reason?]) -> Bool {
  @follows(reasons)
    and labels.size == reasons.size
    and every node, label in labels { @shifts[node] == label.shift }
}

spec fn is_explained(labels: [Label], reasons: [Reason?]) -> Bool {
  opaque
  any ascent: Ascent { ascent.explains(labels, reasons) }
}

spec fn rules_out_high_shifts(reasons: [Reason?]) -> Bool {
  every ascent: Ascent {
    if ascent.follows(reasons) {
      every shift in ascent.shifts { shift <= 2 * reasons.size }
    }
  }
}

spec fn count_reached(reached_from: [Int]) -> Int { reached_from.count(walker => walker != -1) }

proof fn floor_is_explained(labels: [Label], reasons: [Reason?]) {
  require labels.size == reasons.size, every entry in reasons { entry is none }
  require every label in labels { label.shift <= labels.size }
  claim is_explained(labels, reasons)

  ascent = Ascent { shifts: labels.map(label => label.shift), depths: labels.map(_ => 0) }
  prove ascent.explains(labels, reasons)
}

proof fn raise_is_explained(before: Search, after: Search, node: Int, reason: Reason) {
  require is_explained(before.labels, before.reasons)
  require before.labels.size == before.reasons.size, after.labels.size == before.labels.size
  require 0 <= node < before.labels.size, 0 <= reason.node < before.labels.size, reason.gap <= 1
  require after.labels == before.labels.with_item_at(node, after.labels[node])
  require after.reasons == before.reasons.with_item_at(node, reason)

  spec shift = after.labels[node].shift

  require before.labels[node].shift < shift <= before.labels[reason.node].shift + reason.gap

  claim is_explained(after.labels, after.reasons)

  prove every ascent: Ascent {
    if ascent.explains(before.labels, before.reasons) { is_explained(after.labels, after.reasons) }
  } by {
    raised = Ascent {
      shifts: ascent.shifts.with_item_at(node, shift),
      depths: ascent.depths.with_item_at(node, ascent.depths[reason.node] + 1),
    }

    prove raised.explains(after.labels, after.reasons)
  }
}

proof fn explained_shifts_are_bounded(labels: [Label], reasons: [Reason?]) {
  require is_explained(labels, reasons), rules_out_high_shifts(reasons)
  claim every label in labels { label.shift <= 2 * labels.size }
}

// Why nothing overflows on the way: a visit raises the highest shift by at most 1, and the gaps
// along any run of reasons add up to at least the difference between two shifts.

spec fn Search.highest(self) -> Int {
  claim every label in @labels { label.shift <= result }
  claim result == 0 or any label in @labels { label.shift == result }

  @labels.map(label => label.shift).max() else 0
}

spec fn has_no_negative_label(labels: [Label]) -> Bool {
  every label in labels { label.shift >= 0 and label.finish >= 0 }
}

spec fn has_ascent_in_range(reasons: [Reason?]) -> Bool {
  any ascent: Ascent {
    ascent.follows(reasons) and every shift in ascent.shifts { 0 <= shift <= Int.max_value() }
  }
}

proof fn explained_gaps_add_up(labels: [Label], reasons: [Reason?]) {
  require is_explained(labels, reasons),
    every label in labels { 0 <= label.shift <= Int.max_value() }
  claim has_ascent_in_range(reasons)
}
