// Times `cheapest` on graphs whose answers are known, and checks those. The owner gave the answers
// for the layers, the hubs and the bus.

import retiming { Edge, Graph, LimitTooShort }
import ../shapes/fixed
import ../shapes/redrawn
import ../shapes/scrambled
import ./checks { check, timed_cheapest }

fn check_answer(name: Str, graph: Graph, limit: Int?, round: Int, memory: Int) {
  found = timed_cheapest(name, graph, limit)
  check((found.round_length, found.memory) == (round, memory), "the answer for the {name}")
}

fn check_shortest(name: Str, graph: Graph, shortest: Int) {
  _ = timed_cheapest(name, graph, shortest - 1) catch LimitTooShort(refused) {
    check(refused.shortest_round == shortest, "the shortest round of the {name}")
    return
  }

  check(false, "a limit that the {name} can't meet wasn't refused")
}

fn check_layers() {
  layers = fixed.layers(250)
  check_answer("layers", layers, none, 20, 3_740_000)
  check_answer("layers", layers, 40, 40, 1_252_000)
  loosest = timed_cheapest("layers", layers, 80)
  check((loosest.round_length, loosest.memory) == (80, 8_000), "the answer for the layers")
  check(loosest.shifts.all(shift => shift == 0), "the layers weren't left alone")
  check_shortest("layers", layers, 20)
  check_answer("layers with shared lines", fixed.layers(250, signal: 0), none, 20, 16_952)
}

fn check_uneven_hub() {
  hub = fixed.uneven_hub(998)
  for limit in [20, 29] { check_answer("uneven hub", hub, limit, 20, 13_892_908_199) }
  check_answer("uneven hub", hub, 30, 30, 13_892_417_654)
  check_answer("uneven hub", hub, none, 10, 13_893_398_744)
  check_shortest("uneven hub", hub, 10)
}

fn check_bus() {
  for limit in [none, some(19), 20] {
    check_answer("bus", fixed.bus(949), limit, 10, 1_283_591_979)
  }
}

fn check_plain_hubs() {
  check_answer("plain hub", fixed.plain_hub(998), 20, 20, 3_995_992)
  check_shortest("plain hub", fixed.plain_hub(998), 20)
  found = timed_cheapest("large plain hub", fixed.plain_hub(2_998), 20, cpu_limit: 1m)
  check((found.round_length, found.memory) == (20, 35_987_992), "the answer for the large hub")
}

// Time doesn't grow in proportion to the limit or the durations.
fn check_huge_durations() {
  duration = 2_000_000_000_000_000_000
  row = fixed.row_of_five([16, 8, 8, 8, 8], duration: duration)
  found = timed_cheapest("slow row", row, Int.max_value(), 1s)
  check(found.round_length == 2 * duration, "the slow row's round")
}

// One long loop of doubled edges, with a single buffer that's free anywhere. No round is shorter,
// and each candidate is slow to rule out, so the search for a faster tie mustn't try many.
fn check_long_loop() {
  ring = scrambled.ring(2_000, 1)
  doubled = (ring.edges + ring.edges).map(edge => Edge { ..edge, width: 0 })
  graph = redrawn.with_spare_buffer(redrawn.with_huge_durations(Graph(ring.nodes, doubled)))
  found = timed_cheapest("long loop", graph, Int.max_value(), 5s)
  check(found.memory == 0, "the long loop's memory")
}

// Nothing can move, but it takes a flow along the whole row to show that. A search that extends the
// flow by one node in each pass takes over ten times as long.
fn check_tapered_rows() {
  for is_widening in [true, false] {
    found = timed_cheapest("tapered row", fixed.tapered_row(40_000, is_widening), 1)
    check(found.shifts.all(shift => shift == 0), "the tapered row's shifts")
  }
}

fn main() {
  check_layers()
  check_uneven_hub()
  check_bus()
  check_plain_hubs()
  check_huge_durations()
  check_long_loop()
  check_tapered_rows()
}
