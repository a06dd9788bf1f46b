// Finds the cheapest retimings of layers, hubs and a bus, whose answers the owner gave, under a
// limit on CPU time.

import retiming { Graph, LimitTooShort }
import ../shapes/fixed
import ./timed { check, timed }

fn check_answer(name: Str, graph: Graph, limit: Int?, round: Int, memory: Int) {
  found = timed(name, graph, limit)
  check((found.round_length, found.memory) == (round, memory), "the answer for the {name}")
}

fn check_shortest(name: Str, graph: Graph, shortest: Int) {
  _ = timed(name, graph, shortest - 1) catch LimitTooShort(refused) {
    check(refused.shortest_round == shortest, "the shortest round of the {name}")
    return
  }

  check(false, "a limit that the {name} can't meet wasn't refused")
}

fn check_layers() {
  layers = fixed.layers(250)
  check_answer("layers", layers, none, 20, 3_740_000)
  check_answer("layers", layers, 40, 40, 1_252_000)
  loosest = timed("layers", layers, 80)
  check((loosest.round_length, loosest.memory) == (80, 8_000), "the answer for the layers")
  check(loosest.shifts.all(shift => shift == 0), "the layers weren't left alone")
  check_shortest("layers", layers, 20)
  check_answer("layers with shared lines", fixed.layers(250, signal: 0), none, 20, 16_952)
}

fn check_uneven_hub() {
  hub = fixed.uneven_hub(998)
  for limit in [20, 29] { check_answer("uneven hub", hub, limit, 20, 13_892_908_199) }
  check_answer("uneven hub", hub, 30, 30, 13_892_417_654)
  check_answer("uneven hub", hub, none, 10, 13_893_398_744)
  check_shortest("uneven hub", hub, 10)
}

fn check_bus() {
  for limit in [none, some(19), 20] {
    check_answer("bus", fixed.bus(949), limit, 10, 1_283_591_979)
  }
}

fn check_plain_hubs() {
  check_answer("plain hub", fixed.plain_hub(998), 20, 20, 3_995_992)
  check_shortest("plain hub", fixed.plain_hub(998), 20)
  found = timed("large plain hub", fixed.plain_hub(2_998), 20, cpu_limit: 1m)
  check((found.round_length, found.memory) == (20, 35_987_992), "the answer for the large hub")
}

fn main() {
  check_layers()
  check_uneven_hub()
  check_bus()
  check_plain_hubs()
}
