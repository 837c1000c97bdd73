// Decides whether a bin's pairs separate the turbines from the background, and if they do, works
// out the turbines' own level.
part proofs/estimates

import ./binning { Bin, Share, are_shares, total_difference }
import ./pairing { Pair }
import ./shutdowns { Shutdown }
import ./stops { Stop }
import ./surveys { Decibels }

pub type MinDifference = Decibels where 0 < it <= 100

// It takes two pairs to see any scatter.
pub type MinPairs = Int where it >= 2

// This is --min-stops, since stops that count as one are counted once.
pub type MinShutdowns = Int where it >= 1

// What it takes to separate the turbines from the background.
pub data Criteria {
  min_difference: MinDifference,
  min_pairs: MinPairs,
  min_shutdowns: MinShutdowns,
}

pub type Doubt =
  | too_few_pairs
  | too_few_shutdowns
  | small_difference
  | scattered
  | rests_on_one_shutdown

// The turbines' own level at one wind speed, or why there isn't one.
pub type Estimate = separated(decibels: F64) | inconclusive(Doubt)

pub fn estimate(bin: Bin, criteria: Criteria) -> Estimate {
  claim if result is :separated(_) {
    bin.pairs.size >= criteria.min_pairs
      and bin.shutdown_count() >= criteria.min_shutdowns
      and total_difference(bin.pairs) >= criteria.min_difference.units * bin.pairs.size
      and not is_within_scatter(bin.pairs)
      and (criteria.min_shutdowns == 1
        or every _, share in bin.shares { leaves_enough(bin.pairs, share, criteria) })
  }

  // Turbines are never blamed for a sound that was at least as loud without them, nor on the
  // strength of one pair, however loud.
  claim if bin.pairs.count(pair => spec_difference(pair) > 0) <= 1 { result is :inconclusive(_) }

  // No reason is given unless it's true, so a bin that passes every check gets a level.
  claim (result is :inconclusive(:too_few_pairs)) == (bin.pairs.size < criteria.min_pairs)
  claim (result is :inconclusive(:too_few_shutdowns))
    == (bin.pairs.size >= criteria.min_pairs and bin.shutdown_count() < criteria.min_shutdowns)
  claim if result is :inconclusive(:small_difference) {
    total_difference(bin.pairs) < criteria.min_difference.units * bin.pairs.size
  }

  claim if result is :inconclusive(:scattered) {
    total_difference(bin.pairs) >= criteria.min_difference.units * bin.pairs.size
      and is_within_scatter(bin.pairs)
  }

  claim if result is :inconclusive(:rests_on_one_shutdown) {
    criteria.min_shutdowns > 1
      and total_difference(bin.pairs) >= criteria.min_difference.units * bin.pairs.size
      and not is_within_scatter(bin.pairs)
      and any _, share in bin.shares { not leaves_enough(bin.pairs, share, criteria) }
  }

  proof lone_difference_is_within_scatter(bin.pairs)
  if bin.pairs.size < criteria.min_pairs { return :inconclusive(:too_few_pairs) }
  if bin.shutdown_count() < criteria.min_shutdowns { return :inconclusive(:too_few_shutdowns) }

  total = bin.pairs.sum(pair => pair.difference().units)
  if not criteria.is_enough(total, bin.pairs.size) { return :inconclusive(:small_difference) }
  if is_lost_in_scatter(bin.pairs) { return :inconclusive(:scattered) }
  if criteria.min_shutdowns > 1 and bin.shares.any((_, share) => {
    not criteria.is_enough(total - share.total_difference, bin.pairs.size - share.pair_count)
  }) {
    return :inconclusive(:rests_on_one_shutdown)
  }

  :separated(subtract_energy(mean_running(bin), mean_background(bin)))
}

// These claims are about binning and estimating together, so they go by the pairs and not the
// shares.
pub proof fn levels_stand_without_any_shutdown(
  pairs: [Pair],
  all_stops: [Stop],
  criteria: Criteria,
) {
  require stops.are_in_order(all_stops), binning.bins(pairs, all_stops) returns _

  spec bins = binning.bins(pairs, all_stops)

  // Unless one shutdown is allowed to be enough, no level depends on one, even if it's listed as
  // several stops.
  claim every bin in bins {
    if criteria.min_shutdowns > 1 and estimate(bin, criteria) returns :separated(_) {
      every shutdown: Shutdown { stands_without(shutdown, bin.pairs, all_stops, criteria) }
    }
  } by {
    shares_show_what_stands(bin, all_stops, criteria)
  }

  // Nor is a level refused for resting on one shutdown unless it does.
  claim every bin in bins {
    if estimate(bin, criteria) returns :inconclusive(:rests_on_one_shutdown) {
      any shutdown: Shutdown { not stands_without(shutdown, bin.pairs, all_stops, criteria) }
    }
  } by {
    shares_show_what_stands(bin, all_stops, criteria)
    prove any shutdown, share in bin.shares {
      not stands_without(shutdown, bin.pairs, all_stops, criteria)
    }
  }
}

// Returns true if differences that add up to `total` hundredths of a dB have a large enough mean.
fn Criteria.is_enough(self, total: Int, pair_count: Int) -> Bool {
  pair_count > 0 and total >= @min_difference.units * pair_count
}

// Returns true if the mean difference is no more than twice its standard error.
fn is_lost_in_scatter(pairs: [Pair]) -> Bool {
  claim result == is_within_scatter(pairs)

  proof scatter_from_sums(pairs)
  count = i128(pairs.size)
  sum = i128(pairs.sum(pair => pair.difference().units))
  squares = i128(pairs.sum(pair => pair.difference().units.pow(2)))
  prove squares == square_sum(pairs) by {
    sum_same(
      pairs,
      pair => pair.difference().units.pow(2),
      pair => spec_difference(pair) * spec_difference(pair),
    )
  }

  // This is mean² <= 4 × variance / count, multiplied out so that nothing is rounded.
  sum * sum * (count - 1) <= 4 * (count * squares - sum * sum)
}

// The turbines' level comes from these unrounded means, and not from the figures that are printed.
// Levels are averaged as decibels and not as energy, so that one passing tractor doesn't take over.
pub fn mean_running(bin: Bin) -> F64 { mean(bin.pairs, pair => pair.running.reading.value) }

pub fn mean_background(bin: Bin) -> F64 { mean(bin.pairs, pair => pair.background.reading.value) }

// It divides just once, so the same mean gives the same float from any number of pairs.
fn mean(pairs: [Pair], level: fn(Pair) -> Decibels) -> F64 {
  F64(pairs.sum(pair => level(pair).units)) / F64(100 * pairs.size)
}

// Returns the level that, added to the background, gives the total.
fn subtract_energy(total: F64, background: F64) -> F64 {
  total + 10.0 * (1.0 - 10.0.pow((background - total) / 10.0)).log10()
}

// The spec functions below define the claims' terms.

// Some of the pairs are from other shutdowns, and their mean difference is large enough by itself.
spec fn stands_without(
  shutdown: Shutdown,
  pairs: [Pair],
  all_stops: [Stop],
  criteria: Criteria,
) -> Bool {
  others = pairs.filter(pair => not shutdowns.is_from(all_stops, shutdown, pair))
  others.size > 0 and total_difference(others) >= criteria.min_difference.units * others.size
}

// Taking the share away leaves some pairs, and a mean difference that's large enough.
spec fn leaves_enough(pairs: [Pair], share: Share, criteria: Criteria) -> Bool {
  left = pairs.size - share.pair_count
  left > 0
    and total_difference(pairs) - share.total_difference >= criteria.min_difference.units * left
}

// The mean difference is no further from 0 than twice its standard error. For n pairs, the mean is
// total / n, and the square of its standard error is spread / (n³ × (n − 1)).
spec fn is_within_scatter(pairs: [Pair]) -> Bool {
  (total, count) = (total_difference(pairs), pairs.size)
  total * total * count * (count - 1) <= 4 * spread(pairs, total, count)
}

// The sum of the squares of how far each pair's difference is from `total / count`, times count².
spec fn spread(pairs: [Pair], total: Int, count: Int) -> Int {
  pairs.sum(
    pair => (count * spec_difference(pair) - total) * (count * spec_difference(pair) - total)
  )
}

// A pair's difference, in hundredths of a dB. The claims go by this and not by
// Pair.difference, so that a slip there can't change them too.
spec fn spec_difference(pair: Pair) -> Int {
  pair.running.reading.value.units - pair.background.reading.value.units
}
