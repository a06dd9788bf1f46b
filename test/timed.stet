// What the scripts that time `cheapest` share.

import retiming { CheapestRetiming, Graph }
import tasks

pub fn check(is_right: Bool, what: Str) {
  if is_right { return }
  Log.line("wrong: {what}")
  panic("a cheapest retiming was wrong")
}

pub fn timed(name: Str, graph: Graph, limit: Int?, cpu_limit: Duration = 10s) -> CheapestRetiming {
  limits = tasks.Limits { cpu: :total(cpu_limit) }
  tasks.isolated(
    limits: limits,
    () => retiming.cheapest(graph, limit),
  ) catch tasks.StopReport(report) {
    asked = if limit is some(length) { "a limit of {length}" } else { "no limit" }
    Log.line("the {name} was stopped with {asked}: {report}")
    panic("a cheapest retiming wasn't found in time")
  }
}
