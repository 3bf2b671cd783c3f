// The graphs and weights that the tests share.

import random
import ../simrank { Decay, Graph, Weight }

pub data Case { size: Size, edges: List<(Int, Int)>, decay: Decay }

pub fn Case.graph(self) -> Graph { Graph.from_edges(@size, @edges) }

// Up to nine nodes, from no edges to many, with cycles, loops and repeats.
pub fn Case.small(seed: u32) -> Case {
  var rng = random.new(seed)
  size = 1 + rng.below(9)
  decays: List<Decay> = [0.000000001, 0.1, 0.333333333, 0.6, 0.6, 0.8, 0.8, 0.95]
  decay = decays[rng.below(decays.size)]
  Case.random(seed, size, rng.below(3 * size), decay)
}

pub fn Case.random(seed: u32, size: Size, edge_count: Size, decay: Decay) -> Case {
  var rng = random.new(seed)
  Case { size, edges: List.filled_by(edge_count, _ => (rng.below(size), rng.below(size))), decay }
}

// Nodes 3 and 4 share no source, but their sources do, so they score 0.64.
pub fn Case.cousins() -> Case {
  Case { size: 5, edges: [(0, 1), (0, 2), (1, 3), (2, 4)], decay: 0.8 }
}

// Nodes 0 and 300 are in separate halves, where pairs multiply quickly.
pub fn Case.two_halves() -> Case {
  half = Case.random(1, 300, 1500, 0.6).edges
  Case { size: 600, edges: half + half.map(edge => (edge.0 + 300, edge.1 + 300)), decay: 0.6 }
}

// Figure 1 of Jeh and Widom's paper: a university, professors A and B, and students A and B.
pub fn Case.university() -> Case {
  Case { size: 5, edges: [(0, 1), (0, 2), (1, 3), (2, 4), (3, 0), (4, 2)], decay: 0.8 }
}

// Node 0 has four sources. Node 1's only source is one of them, as are three of node 2's four. So
// node 0 scores 0.2 against node 1, and 0.15 against node 2.
pub fn Case.stray_citation() -> Case {
  edges = [(3, 0), (4, 0), (5, 0), (6, 0), (3, 1), (3, 2), (4, 2), (5, 2), (7, 2)]
  Case { size: 8, edges, decay: 0.8 }
}

// They're numbered oldest first. Articles 4 and 5 both cite 1, and they cite 2 and 3 in turn.
pub fn Case.seven_articles() -> Case {
  edges = [(6, 5), (6, 4), (5, 3), (4, 2), (5, 1), (4, 1), (3, 0), (2, 0)]
  Case { size: 7, edges, decay: 0.8 }
}

// Two chains of the given length, which start from one node and end at nodes 0 and 1.
pub fn Case.two_chains(length: Size, decay: Decay) -> Case {
  edges = List.filled_by(2 * length, node => (min(node + 2, 2 * length), node))
  Case { size: 2 * length + 1, edges, decay }
}

// Articles that are numbered oldest first, and each cites the two before it.
pub fn Case.citation_chain(size: Size, decay: Decay) -> Case {
  edges =
    List.filled_by(size - 1, at => (at + 1, at)) + List.filled_by(size - 2, at => (at + 2, at))
  Case { size, edges, decay }
}

// Each node points to both of its neighbors.
pub fn Case.ring(size: Size, decay: Decay) -> Case {
  Case { size, edges: List.filled_by(size, node => (node, (node + 1) % size)), decay }.both_ways()
}

pub fn Case.both_ways(self) -> Case {
  Case { ..self, edges: @edges + @edges.map(edge => (edge.1, edge.0)) }
}

// The same graph, in which each node is called `names[node]`.
pub fn Case.renamed(self, names: [Int]) -> Case {
  Case { ..self, edges: @edges.map(edge => (names[edge.0], names[edge.1])) }
}

// A new name for each node.
pub fn shuffled_names(seed: u32, size: Size) -> List<Int> {
  var rng = random.new(seed), names = List.filled_by(size, node => node)
  rng.shuffle(edit names)
  names
}

// Weights of every size, with many ties and zeros.
pub fn random_weights(seed: u32, size: Size) -> List<Weight> {
  var rng = random.new(seed)
  choices: List<Weight> = [0, 0, 0.000000001, 0.001, 0.5, 1, 1, 2, 3.333333333, 1000, 1_000_000]
  kinds = 1 + rng.below(choices.size)
  List.filled_by(size, _ => choices[rng.below(kinds)])
}
