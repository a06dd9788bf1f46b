// What the scripts share. It has no main, so it isn't a script itself.

import retiming { CheapestRetiming, Graph, Retiming }
import tasks

pub fn check(is_right: Bool, what: Str) {
  if is_right { return }
  Log.line("wrong: {what}")
  panic("an answer was wrong")
}

// Each graph takes a few seconds at most. A search that has turned quadratic takes minutes.
pub fn timed_retime(name: Str, graph: Graph) -> Retiming {
  within_cpu_limit(name, 20s, () => retiming.retime(graph))
}

pub fn timed_cheapest(
  name: Str,
  graph: Graph,
  limit: Int?,
  cpu_limit: Duration = 10s,
) -> CheapestRetiming {
  asked = if limit is some(length) { "a limit of {length}" } else { "no limit" }
  within_cpu_limit("{name} with {asked}", cpu_limit, () => retiming.cheapest(graph, limit))
}

fn within_cpu_limit<T: Copy + Owned, E: Copy + Owned>(
  name: Str,
  cpu_limit: Duration,
  work: fn() -> T fails E,
) -> T {
  limits = tasks.Limits { cpu: :total(cpu_limit) }
  tasks.isolated(limits: limits, work) catch tasks.StopReport(report) {
    Log.line("the {name} was stopped: {report}")
    panic("an answer wasn't found in time")
  }
}
