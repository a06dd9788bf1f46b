// Retimes a cyclic computation graph: shifts its buffers across nodes so that the longest
// unbuffered chain of work is as short as it can be, while every loop keeps its total.

pub module

import ./core/chains
import ./core/graphs

pub type Node = graphs.Node
pub type Edge = graphs.Edge
pub type Graph = graphs.Graph
pub type InvalidGraph = graphs.InvalidGraph
pub type Route = graphs.Route
pub type Pace = chains.Pace
pub type UnbufferedLoop = chains.UnbufferedLoop

// Measures a graph as it stands, without moving any buffer.
pub fn pace(graph: Graph) -> Pace fails UnbufferedLoop { chains.find_pace(graph, graph.buffers()) }
