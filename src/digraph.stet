// A directed graph, kept as the list of nodes that point to each node.

import ./bounds { Bounds, Decay }

// Nodes are stored in 32 bits.
pub type NodeCount = Int where 0 <= it < 1 << 32

// The nodes are numbered from 0. `sources[node]` has the nodes that point to it, in rising order.
pub type Graph { pub readonly sources: List<List<u32>> } where sources.size < 1 << 32

// Two nodes in no particular order.
pub data Pair { low: u32, high: u32 } where low <= high

pub fn Pair.of(a: u32, b: u32) -> Pair { Pair { low: min(a, b), high: max(a, b) } }

pub data UnknownNode { node: Int, node_count: Int }

pub UnknownNode is Shown {
  fn text(self) -> Text {
    "there's no node {@node} in a graph of {@node_count.with_noun("node", "nodes")}"
  }
}

// Builds a graph from (from, to) pairs. An edge that's repeated counts once, and a node may point
// to itself.
pub fn Graph.from_edges(node_count: NodeCount, edges: [(Int, Int)]) -> Graph fails UnknownNode {
  var sources = List.filled(node_count, List<u32>())
  for (from, to) in edges {
    source = checked_node(from, node_count)
    sources[checked_node(to, node_count)].push(source)
  }

  for edit nodes in sources {
    nodes.sort()
    nodes.dedup()
  }

  Graph { sources }
}

pub fn Graph.node_count(self) -> NodeCount { @sources.size }

pub fn Graph.neighbor_pair_count(self, a: Size, b: Size) -> Int {
  @sources[a].size * @sources[b].size
}

// The nodes that point to both a and b, in rising order.
pub fn Graph.shared_sources(self, a: u32, b: u32) -> List<u32> {
  (fewer, more) = if @sources[a].size <= @sources[b].size { (a, b) } else { (b, a) }
  @sources[fewer].filter(source => @has_edge(source, more))
}

fn Graph.has_edge(self, from: u32, to: u32) -> Bool {
  @sources[to].get(@sources[to].partition_point(source => source < from)) == from
}

pub fn checked_node(node: Int, node_count: NodeCount) -> u32 fails UnknownNode {
  if not 0 <= node < node_count { fail UnknownNode { node, node_count } }
  u32(node)
}

// What's known of a pair's score without looking at its neighbor pairs.
pub fn initial_bounds(graph: Graph, decay: Decay, a: u32, b: u32) -> Bounds {
  if a == b { return Bounds.exactly(1) }
  if graph.sources[a].is_empty() or graph.sources[b].is_empty() { return Bounds.exactly(0) }
  Bounds.at_most(decay)
}
