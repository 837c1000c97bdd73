// The algebra behind the claims about scatter.
part of estimates

spec fn square_sum(pairs: [Pair]) -> Int { pairs.sum(pair => rise(pair) * rise(pair)) }

proof fn spread_from_sums(pairs: [Pair], total: Int, count: Int) {
  claim spread(pairs, total, count)
    == count * count * square_sum(pairs)
      - 2 * count * total * excess(pairs)
      + pairs.size * total * total
}

// The code works from a sum and a sum of squares, and not from each pair's distance from the mean.
proof fn scatter_from_sums(pairs: [Pair]) {
  spec total = excess(pairs)
  claim is_within_scatter(pairs)
    == (total * total * (pairs.size - 1) <= 4 * (pairs.size * square_sum(pairs) - total * total))

  spread_from_sums(pairs, total, pairs.size)
}

proof fn lone_rise_is_within_scatter(pairs: [Pair]) {
  claim if pairs.count(pair => rise(pair) > 0) <= 1 and excess(pairs) > 0 {
    is_within_scatter(pairs)
  }

  lone_rise_is_bounded(pairs)
  scatter_from_sums(pairs)
}

proof fn lone_rise_is_bounded(pairs: [Pair]) {
  claim square_sum(pairs) >= 0
  claim if pairs.count(pair => rise(pair) > 0) == 0 { excess(pairs) <= 0 }
  claim if pairs.count(pair => rise(pair) > 0) <= 1 and excess(pairs) > 0 {
    excess(pairs) * excess(pairs) <= square_sum(pairs)
  }

  if pairs.size > 0 { lone_rise_is_bounded(pairs[..pairs.size - 1]) }
}
