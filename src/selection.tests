import ./bounds { Score }
import ../tests/asking { verdicts }

fn between(lower: Score, upper: Score) -> Bounds { Bounds { lower, upper } }

test "matches whose bounds are apart are each ahead of the rest" {
  ranking = rank([between(0.1, 0.2), between(1, 1), between(0.5, 0.6), between(0, 0)], 1, 9)
  expect verdicts(ranking) == ["2: 0.5 to 0.6, true", "0: 0.1 to 0.2, true"]
    and ranking.others_at_most == 0
}

test "a tie is listed by node number, and neither is ahead" {
  scores = [between(1, 1), between(0.4, 0.4), between(0.4, 0.4)]
  expect verdicts(rank(scores, 0, 2)) == ["1: 0.4, false", "2: 0.4, true"]
  expect verdicts(rank(scores, 0, 1)) == ["1: 0.4, false"]
}

test "the matches are the first of all nodes in order, however often the list is cut back" (
  draws: List<u8>,
) {
  scores = draws.map(draw => Bounds.exactly(Score.units(Int(draw % 5))))
  count = each(0..4)
  nodes =
    List.filled_by(scores.size, node => node).filter(node => node > 0 and scores[node].lower > 0)
  expect rank(scores, 0, count).matches.map(found => found.node)
    == nodes.sorted_by(node => -scores[node].lower.units).first_items(count)
}

test "wide bounds further down keep a match from being ahead, whether they're listed or not" {
  scores = [between(1, 1), between(0.5, 0.6), between(0.3, 0.4), between(each(0, 0.1), 0.5)]
  expect not rank(scores, 0, each(1, 2, 3)).matches[0].is_ahead_of_rest
}

test "with no matches listed, others_at_most covers every other node" {
  ranking = rank([between(1, 1), between(0.5, 0.6), between(0, 0.7)], 0, 0)
  expect ranking == Ranking { matches: [], others_at_most: 0.7 }
}

test "a precise ranking has narrow matches, and leaves out nothing that could be much better" {
  (best, next, count, least_tolerance) = each(
    (between(0.5, 0.6), between(0, 0.5), 1, Score(0.1)),  // The match's own width counts.
    (between(0.5, 0.6), between(0, 0.7), 1, Score(0.2)),  // So does a node that could beat it.
    (between(0.5, 0.6), between(0, 0.3), 2, Score(0.3)),  // So does one that there's room for.
  )
  ranking = rank_by_weight([between(1, 1), best, next], :unweighted, 0, count)
  expect ranking.meets(count, least_tolerance)
  expect not ranking.meets(count, least_tolerance - 0.000000001)
}
