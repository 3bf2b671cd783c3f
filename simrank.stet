// Scores pairs of nodes by SimRank: two nodes are alike if alike nodes point to them.
//
// A node scores 1 against itself. Any other pair scores the decay factor times the mean score of
// its neighbor pairs, which are the pairs of a node that points to one and a node that points to
// the other. Every score is given as bounds that enclose the true value.

pub module

import ./src/bounds
import ./src/digraph

pub type Fraction = bounds.Fraction
pub type Score = bounds.Score
pub type Decay = bounds.Decay
pub type Bounds = bounds.Bounds
pub type Graph = digraph.Graph
pub type NodeCount = digraph.NodeCount
pub type UnknownNode = digraph.UnknownNode
