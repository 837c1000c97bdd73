// The algebra behind the claims about scatter, and about leaving a shutdown out.
part of estimates

spec fn square_sum(pairs: [Pair]) -> Int {
  pairs.sum(pair => spec_difference(pair) * spec_difference(pair))
}

proof fn spread_from_sums(pairs: [Pair], total: Int, count: Int) {
  claim spread(pairs, total, count)
    == count * count * square_sum(pairs)
      - 2 * count * total * total_difference(pairs)
      + pairs.size * total * total
}

// The code works from a sum and a sum of squares, and not from each pair's distance from the mean.
proof fn scatter_from_sums(pairs: [Pair]) {
  spec total = total_difference(pairs)
  claim is_within_scatter(pairs)
    == (total * total * (pairs.size - 1) <= 4 * (pairs.size * square_sum(pairs) - total * total))

  spread_from_sums(pairs, total, pairs.size)
}

proof fn lone_difference_is_within_scatter(pairs: [Pair]) {
  claim if pairs.count(pair => spec_difference(pair) > 0) <= 1 and total_difference(pairs) > 0 {
    is_within_scatter(pairs)
  }

  lone_difference_is_bounded(pairs)
  scatter_from_sums(pairs)
}

proof fn lone_difference_is_bounded(pairs: [Pair]) {
  claim square_sum(pairs) >= 0
  claim if pairs.count(pair => spec_difference(pair) > 0) == 0 { total_difference(pairs) <= 0 }
  claim if pairs.count(pair => spec_difference(pair) > 0) <= 1 and total_difference(pairs) > 0 {
    total_difference(pairs) * total_difference(pairs) <= square_sum(pairs)
  }

  if pairs.size > 0 { lone_difference_is_bounded(pairs[..pairs.size - 1]) }
}

// The code takes a shutdown's share from the totals, and doesn't add up the other pairs again.
proof fn shares_show_what_stands(bin: Bin, all_stops: [Stop], criteria: Criteria) {
  require are_shares(bin.shares, bin.pairs, all_stops)
  claim every shutdown: Shutdown {
    stands_without(shutdown, bin.pairs, all_stops, criteria)
      == leaves_enough(bin.pairs, bin.shares.get(shutdown) else Share {}, criteria)
  } by {
    parts_add_up(bin.pairs, all_stops, shutdown)
  }
}

proof fn parts_add_up(pairs: [Pair], all_stops: [Stop], shutdown: Shutdown) {
  spec own = pairs.filter(pair => shutdowns.is_from(all_stops, shutdown, pair))
  spec others = pairs.filter(pair => not shutdowns.is_from(all_stops, shutdown, pair))
  claim own.size + others.size == pairs.size
    and total_difference(own) + total_difference(others) == total_difference(pairs)

  if pairs.size > 0 { parts_add_up(pairs[..pairs.size - 1], all_stops, shutdown) }
}
