// A directed graph, kept as the list of nodes that point to each node.

import ./bounds { Bounds, Decay }
import ./truth { initial_bounds_enclose, is_right }

// Nodes are stored in 32 bits.
pub type NodeCount = Int where 0 <= it < 1 << 32

// The nodes are numbered from 0. `sources[node]` has the nodes that point to it, in rising order.
pub type Graph {
  pub readonly sources: List<List<u32>>,
  // The number of nodes and edges, which is what it costs to read the whole graph.
  internal readonly size: i128,
} where sources.size < 1 << 32
  claim every nodes in @sources { are_below(nodes, @sources.size) }
  claim every nodes in @sources { is_rising(nodes) }
  claim every nodes in @sources {
    nodes.all_distinct(node => node) and nodes.size <= @sources.size
  }

pub spec fn are_below(nodes: [u32], node_count: Int) -> Bool {
  every node in nodes { node < node_count }
}

spec fn is_rising(nodes: [u32]) -> Bool {
  every at in 1..nodes.size { nodes[at - 1] < nodes[at] }
}

// Two nodes in no particular order.
pub data Pair { low: u32, high: u32 } where low <= high

pub fn Pair.of(a: u32, b: u32) -> Pair { Pair { low: min(a, b), high: max(a, b) } }

pub data UnknownNode { node: Int, node_count: Int }

pub UnknownNode is Shown {
  fn text(self) -> Text {
    "there's no node {@node} in a graph of {@node_count.with_noun("node", "nodes")}"
  }
}

// Builds a graph from (from, to) pairs. An edge that's repeated counts once, and a node may point
// to itself.
pub fn Graph.from_edges(node_count: NodeCount, edges: [(Int, Int)]) -> Graph fails UnknownNode {
  claim succeeds == every edge in edges { 0 <= edge.0 < node_count and 0 <= edge.1 < node_count }
  claim if succeeds {
    result.sources.size == node_count and has_just(result.sources, edges)
  }

  var sources = List.filled(node_count, List<u32>())
  for at, (from, to) in edges {
    invariant sources.size == node_count and has_just(sources, edges[..at])

    source = checked_node(from, node_count)
    sources[checked_node(to, node_count)].push(source)
  }

  distinct = sources.map(nodes => rising(nodes))
  size = distinct.sum(nodes => i128(nodes.size + 1))
  Graph { sources: distinct, size }
}

// Whether the lists of sources have these edges and no others.
spec fn has_just(sources: [List<u32>], edges: [(Int, Int)]) -> Bool {
  every to in 0..sources.size {
    every from: u32 { sources[to].has(from) == edges.has((from, to)) }
  }
}

fn rising(nodes: [u32]) -> List<u32> {
  claim is_rising(result) and result.all_distinct(node => node)
  claim result.size == 0 or result.size - 1 <= result[result.size - 1]
  claim every node: u32 { result.has(node) == nodes.has(node) }

  var sorted = nodes.sorted()
  sorted.dedup()
  proof rising_are_distinct(sorted)
  sorted
}

proof fn rising_are_distinct(nodes: [u32]) {
  require is_rising(nodes)
  claim every at, node in nodes {
    at <= node and every earlier in 0..at { nodes[earlier] < node }
  }

  if nodes.size > 1 { rising_are_distinct(nodes[..nodes.size - 1]) }
}

// Whether the list has each of its own positions once, and so can give nodes new numbers.
pub spec fn is_order(nodes: [u32]) -> Bool {
  are_below(nodes, nodes.size) and nodes.all_distinct(node => node)
}

// Whether this is the original graph, with each node numbered by its position in the order.
pub spec fn Graph.renumbers(self, original: Graph, order: [u32]) -> Bool {
  is_order(order)
    and order.size == original.sources.size
    and order.size == @sources.size
    and every to in 0..order.size {
      every from: u32 {
        if from < order.size {
          @sources[to].has(from) == original.sources[order[to]].has(order[from])
        }
      }
    }
}

// Numbers each node by its position in the order. `numbers` has those positions.
internal fn Graph.renumbered(self, order: [u32], numbers: [u32]) -> Graph {
  proved require order.size == @sources.size, are_positions(numbers, order)
  claim result.renumbers(self, order)

  sources = order.map(node => rising(@sources[node].map(source => numbers[source])))
  Graph { sources, size: @size }
}

// Where each node is in the order. It searches for each, so it's only for a small graph.
pub fn positions_in(order: [u32]) -> List<u32> {
  proved require is_order(order), order.size < 1 << 32
  claim are_positions(result, order)

  proof pigeonhole_in_range(order, node => Int(node), 0, order.size)
  List.filled_by(order.size, node => u32(order.find(u32(node)) else never))
}

pub spec fn are_positions(numbers: [u32], order: [u32]) -> Bool {
  is_order(order)
    and numbers.size == order.size
    and every node, number in numbers { number < order.size and order[number] == node }
}

pub fn Graph.node_count(self) -> NodeCount { @sources.size }

pub spec fn Graph.edge_count(self) -> Int { @sources.sum(nodes => nodes.size) }

pub fn Graph.has(self, node: Int) -> Bool { 0 <= node < @sources.size }

// The two largest possible hubs have more than an Int could count.
internal fn Graph.neighbor_pair_count(self, a: Size, b: Size) -> u64 {
  require @has(a), @has(b)

  claim result == @sources[a].size * @sources[b].size

  u64(@sources[a].size) * u64(@sources[b].size)
}

// The nodes that point to both a and b, in rising order.
internal fn Graph.shared_sources(self, a: u32, b: u32) -> List<u32> {
  require @has(a), @has(b)

  claim every source in result { @sources[a].has(source) and @sources[b].has(source) }
  claim every source in @sources[a] {
    if @sources[b].has(source) { result.has(source) }
  }

  claim result.all_distinct(source => source)
  claim result.size == @sources[b].count(source => @sources[a].has(source)) by {
    sharing_is_mutual(@sources[a], @sources[b])
  }

  (fewer, more) = if @sources[a].size <= @sources[b].size { (a, b) } else { (b, a) }
  @sources[fewer].filter(source => @has_edge(source, more))
}

pub proof fn sharing_is_mutual(firsts: [u32], seconds: [u32]) {
  require firsts.all_distinct(node => node), seconds.all_distinct(node => node)
  claim firsts.count(node => seconds.has(node)) == seconds.count(node => firsts.has(node))

  spec in_firsts = firsts.filter(node => seconds.has(node))
  spec in_seconds = seconds.filter(node => firsts.has(node))
  pigeonhole(in_firsts, node => node, in_seconds)
  pigeonhole(in_seconds, node => node, in_firsts)
}

fn Graph.has_edge(self, from: u32, to: u32) -> Bool {
  require @has(to)

  claim result == @sources[to].has(from)

  @sources[to].get(@sources[to].partition_point(source => source < from)) == from
}

pub fn checked_node(node: Int, node_count: NodeCount) -> u32 fails UnknownNode {
  if not 0 <= node < node_count { fail UnknownNode { node, node_count } }
  u32(node)
}

pub spec fn Graph.points_to(self, from: Int, to: Int) -> Bool {
  0 <= to < @sources.size and any source in @sources[to] { source == from }
}

// Whether a pair's score depends on other pairs.
pub spec fn Graph.is_open(self, a: Int, b: Int) -> Bool {
  0 <= a < @sources.size
    and 0 <= b < @sources.size
    and a != b
    and @sources[a].size > 0
    and @sources[b].size > 0
}

// What's known of a pair's score without looking at the graph.
pub spec fn by_identity(a: u32, b: u32) -> Bounds {
  Bounds { lower: if a == b { 1 } else { 0 }, upper: 1 }
}

// What's known of a pair's score without looking at its neighbor pairs.
pub fn initial_bounds(graph: Graph, decay: Decay, a: u32, b: u32) -> Bounds {
  require a < graph.sources.size, b < graph.sources.size

  claim is_right(graph, decay, a, b, result) by { initial_bounds_enclose(graph, decay, a, b) }

  if a == b { return Bounds.exactly(1) }
  if graph.sources[a].is_empty() or graph.sources[b].is_empty() { return Bounds.exactly(0) }
  Bounds.at_most(decay)
}
