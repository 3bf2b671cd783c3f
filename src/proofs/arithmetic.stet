// Facts about products and sums, with nothing of SimRank in them. A total is a sum over every pair
// of one node from each of two lists.

pub proof fn scaled_le(small: Int, large: Int, factor: Int) {
  require factor >= 0
  claim if small <= large { small * factor <= large * factor }
  claim if factor > 0 and small * factor <= large * factor { small <= large }
}

// Bounds on each term give bounds on the sum.
pub proof fn sum_within(
  nodes: [u32],
  factor: Int,
  lower: fn(u32) -> Int,
  term: fn(u32) -> Int,
  upper: fn(u32) -> Int,
) {
  require every node in nodes { lower(node) * factor <= term(node) <= upper(node) * factor }
  claim nodes.sum(lower) * factor <= nodes.sum(term) <= nodes.sum(upper) * factor

  sum_scaled(nodes, factor, lower, node => lower(node) * factor)
  sum_scaled(nodes, factor, upper, node => upper(node) * factor)
  sum_le(nodes, node => lower(node) * factor, term)
  sum_le(nodes, term, node => upper(node) * factor)
}

pub proof fn sums_are_close(nodes: [u32], small: fn(u32) -> Int, large: fn(u32) -> Int, gap: Int) {
  require every node in nodes { large(node) - small(node) <= gap }
  claim nodes.sum(large) - nodes.sum(small) <= gap * nodes.size

  if nodes.size > 0 { sums_are_close(nodes[..nodes.size - 1], small, large, gap) }
}

pub proof fn sum_of_blend(
  nodes: [u32],
  both: fn(u32) -> Int,
  m: Int,
  f: fn(u32) -> Int,
  n: Int,
  g: fn(u32) -> Int,
) {
  require every node in nodes { both(node) == m * f(node) + n * g(node) }
  claim nodes.sum(both) == m * nodes.sum(f) + n * nodes.sum(g)

  if nodes.size > 0 { sum_of_blend(nodes[..nodes.size - 1], both, m, f, n, g) }
}

proof fn sum_gains(nodes: [u32], small: fn(u32) -> Int, large: fn(u32) -> Int) {
  require every node in nodes { small(node) <= large(node) }
  claim nodes.sum(small) <= nodes.sum(large)
  claim every node in nodes {
    large(node) - small(node) <= nodes.sum(large) - nodes.sum(small)
  }

  if nodes.size > 0 { sum_gains(nodes[..nodes.size - 1], small, large) }
}

pub proof fn total_le(
  firsts: [u32],
  seconds: [u32],
  small: fn(u32, u32) -> Int,
  large: fn(u32, u32) -> Int,
) {
  require every i in firsts {
    every j in seconds { small(i, j) <= large(i, j) }
  }

  claim seconds.sum(j => firsts.sum(i => small(i, j)))
    <= seconds.sum(j => firsts.sum(i => large(i, j)))

  if seconds.last() is some(last) {
    total_le(firsts, seconds[..seconds.size - 1], small, large)
    sum_le(firsts, i => small(i, last), i => large(i, last))
  }
}

pub proof fn total_in_range(firsts: [u32], seconds: [u32], term: fn(u32, u32) -> Int, most: Int) {
  require every i in firsts {
    every j in seconds { 0 <= term(i, j) <= most }
  }

  claim 0 <= seconds.sum(j => firsts.sum(i => term(i, j))) <= most * (firsts.size * seconds.size)

  sum_bounds(seconds, j => firsts.sum(i => term(i, j)), 0, most * firsts.size)
}

pub proof fn total_scaled(firsts: [u32], seconds: [u32], factor: Int, term: fn(u32, u32) -> Int) {
  claim seconds.sum(j => firsts.sum(i => term(i, j) * factor))
    == seconds.sum(j => firsts.sum(i => term(i, j))) * factor

  if seconds.last() is some(last) {
    total_scaled(firsts, seconds[..seconds.size - 1], factor, term)
  }
}

// If no pair's term falls, their total gains at least what any one of them does.
pub proof fn total_gains(
  firsts: [u32],
  seconds: [u32],
  small: fn(u32, u32) -> Int,
  large: fn(u32, u32) -> Int,
  first: u32,
  second: u32,
) {
  require firsts.has(first), seconds.has(second)
  require every i in firsts {
    every j in seconds { small(i, j) <= large(i, j) }
  }

  claim large(first, second) - small(first, second)
    <= seconds.sum(j => firsts.sum(i => large(i, j)))
      - seconds.sum(j => firsts.sum(i => small(i, j)))

  prove every j in seconds { firsts.sum(i => small(i, j)) <= firsts.sum(i => large(i, j)) } by {
    sum_le(firsts, i => small(i, j), i => large(i, j))
  }

  sum_gains(firsts, i => small(i, second), i => large(i, second))
}

// A sum over pairs is at least what the pairs of a node with itself add up to.
pub proof fn diagonal_sum(firsts: [u32], seconds: [u32], term: fn(u32, u32) -> Int, one: Int) {
  require every i in firsts {
    every j in seconds { term(i, j) >= 0 and (i != j or term(i, j) == one) }
  }

  claim seconds.sum(j => firsts.sum(i => term(i, j))) >= seconds.count(j => firsts.has(j)) * one

  if seconds.last() is some(last) { diagonal_sum(firsts, seconds[..seconds.size - 1], term, one) }
}
