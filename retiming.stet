// Retimes a cyclic computation graph: shifts its buffers across nodes so that the longest
// unbuffered chain of work is as short as it can be, while every loop keeps its total.

pub module

import ./core/graphs

pub type Node = graphs.Node
pub type Edge = graphs.Edge
pub type Graph = graphs.Graph
pub type InvalidGraph = graphs.InvalidGraph
