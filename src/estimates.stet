// Estimates the turbines' own sound level at each wind speed.
part proofs/estimates

import ./pairing { Pair }
import ./stops { Stop }
import ./surveys { Decibels }

pub type MinDifference = Decibels where 0 < it <= 100

// It takes two pairs to see any scatter.
pub type MinPairs = Int where it >= 2

pub type MinStops = Int where it >= 1

// What it takes to separate the turbines from the background.
pub data Criteria { min_difference: MinDifference, min_pairs: MinPairs, min_stops: MinStops }

pub type Doubt = too_few_pairs | too_few_stops | small_difference | scattered | rests_on_one_stop

// The turbines' own level at one wind speed, or why there isn't one.
pub type Estimate = separated(decibels: F64) | inconclusive(Doubt)

// The pairs whose wind speed is nearest to a whole number of meters per second, and the share of
// each shutdown that they're from.
pub data Bin { speed: Int, pairs: List<Pair>, shares: Map<Int, Share> }

// How many of a bin's pairs are from one shutdown, and the sum of their differences, in hundredths
// of a dB.
pub data Share { pair_count: Int = 0, total_difference: Int = 0 }

pub fn Bin.stop_count(self) -> Int { @shares.size }

// The mean of the pair's two wind speeds rounds to this many meters per second. A half rounds up.
spec fn is_nearest(speed: Int, pair: Pair) -> Bool {
  200 * speed - 100
    <= pair.background.wind.speed.units + pair.running.wind.speed.units
    < 200 * speed + 100
}

pub fn bin_speed(pair: Pair) -> Int {
  claim is_nearest(result, pair)

  (pair.background.wind.speed.units + pair.running.wind.speed.units + 100) / 200
}

// Each shutdown that any of the pairs are from has its share of them, and no other has one.
spec fn are_shares(shares: Map<Int, Share>, pairs: [Pair], all_stops: [Stop]) -> Bool {
  every shutdown: Int {
    own = pairs.filter(pair => stops.is_from(all_stops, shutdown, pair))
    match shares.get(shutdown) {
      some(share) => own.size > 0
        and share.pair_count == own.size
        and share.total_difference == total_difference(own)
      none => own.size == 0
    }
  }
}

// Some of the pairs are from other shutdowns, and their mean difference is large enough by itself.
spec fn stands_without(
  shutdown: Int,
  pairs: [Pair],
  all_stops: [Stop],
  criteria: Criteria,
) -> Bool {
  others = pairs.filter(pair => not stops.is_from(all_stops, shutdown, pair))
  others.size > 0 and total_difference(others) >= criteria.min_difference.units * others.size
}

// Returns the bins that have pairs, slowest first.
pub fn bins(pairs: [Pair], all_stops: [Stop]) -> List<Bin> {
  proved require stops.are_in_order(all_stops)

  // Each bin has just the pairs at its speed, in their order. No two have the same speed.
  claim every bin in result {
    bin.pairs.size > 0 and bin.pairs == pairs.filter(pair => is_nearest(bin.speed, pair))
  }

  claim every j in 0..result.size {
    every i in 0..j { result[i].speed < result[j].speed }
  }

  // Every pair is in exactly one bin.
  claim every pair in pairs {
    any bin in result { bin.pairs.has(pair) }
  }

  claim every j in 0..result.size {
    every i in 0..j {
      every pair in result[i].pairs { not result[j].pairs.has(pair) }
    }
  }

  claim every bin in result { are_shares(bin.shares, bin.pairs, all_stops) }

  // Unless one stop is allowed to be enough, no level depends on one, even if it's listed in
  // pieces.
  claim every bin in result {
    every criteria: Criteria {
      if criteria.min_stops > 1 and bin.estimate(criteria) is :separated(_) {
        every shutdown: Int { stands_without(shutdown, bin.pairs, all_stops, criteria) }
      }
    }
  } by {
    shares_show_what_stands(bin, all_stops, criteria)
  }

  // Nor is a level refused for resting on one stop unless it does.
  claim every bin in result {
    every criteria: Criteria {
      if bin.estimate(criteria) is :inconclusive(:rests_on_one_stop) {
        any shutdown: Int { not stands_without(shutdown, bin.pairs, all_stops, criteria) }
      }
    }
  } by {
    shares_show_what_stands(bin, all_stops, criteria)
    prove any shutdown, share in bin.shares {
      not stands_without(shutdown, bin.pairs, all_stops, criteria)
    }
  }

  speeds = Set.of(pairs.map(pair => bin_speed(pair))).keys().sorted()
  speeds.map(speed => {
    at_speed = pairs.filter(pair => bin_speed(pair) == speed)
    Bin { speed, pairs: at_speed, shares: shares_of(at_speed, all_stops) }
  })
}

fn shares_of(pairs: [Pair], all_stops: [Stop]) -> Map<Int, Share> {
  proved require stops.are_in_order(all_stops)
  claim are_shares(result, pairs, all_stops)

  var shares = Map<Int, Share>()
  for at, pair in pairs {
    invariant are_shares(shares, pairs[..at], all_stops)

    edit share = shares.get_or_insert(stops.shutdown_of(all_stops, pair), Share {})
    share.pair_count += 1
    share.total_difference += pair.difference().units
  }

  shares
}

// The turbines' level comes from these unrounded means, and not from the figures that are printed.
// Levels are averaged as decibels and not as energy, so that one passing tractor doesn't take over.
pub fn Bin.running_level(self) -> F64 { mean(@pairs, pair => pair.running.reading.value) }

pub fn Bin.background_level(self) -> F64 { mean(@pairs, pair => pair.background.reading.value) }

// It divides just once, so the same mean gives the same float from any number of pairs.
fn mean(pairs: [Pair], level: fn(Pair) -> Decibels) -> F64 {
  F64(pairs.sum(pair => level(pair).units)) / F64(100 * pairs.size)
}

pub fn Bin.estimate(self, criteria: Criteria) -> Estimate {
  claim if result is :separated(_) {
    @pairs.size >= criteria.min_pairs
      and @stop_count() >= criteria.min_stops
      and total_difference(@pairs) >= criteria.min_difference.units * @pairs.size
      and not is_within_scatter(@pairs)
      and (criteria.min_stops == 1
        or every _, share in @shares { leaves_enough(@pairs, share, criteria) })
  }

  // Turbines are never blamed for a sound that was at least as loud without them, nor on the
  // strength of one pair, however loud.
  claim if @pairs.count(pair => spec_difference(pair) > 0) <= 1 { result is :inconclusive(_) }

  // No reason is given unless it's true, so a group that passes every check gets a level.
  claim (result is :inconclusive(:too_few_pairs)) == (@pairs.size < criteria.min_pairs)
  claim (result is :inconclusive(:too_few_stops))
    == (@pairs.size >= criteria.min_pairs and @stop_count() < criteria.min_stops)
  claim if result is :inconclusive(:small_difference) {
    total_difference(@pairs) < criteria.min_difference.units * @pairs.size
  }

  claim if result is :inconclusive(:scattered) {
    total_difference(@pairs) >= criteria.min_difference.units * @pairs.size
      and is_within_scatter(@pairs)
  }

  claim if result is :inconclusive(:rests_on_one_stop) {
    criteria.min_stops > 1
      and total_difference(@pairs) >= criteria.min_difference.units * @pairs.size
      and not is_within_scatter(@pairs)
      and any _, share in @shares { not leaves_enough(@pairs, share, criteria) }
  }

  proof lone_difference_is_within_scatter(@pairs)
  if @pairs.size < criteria.min_pairs { return :inconclusive(:too_few_pairs) }
  if @stop_count() < criteria.min_stops { return :inconclusive(:too_few_stops) }

  total = @pairs.sum(pair => pair.difference().units)
  if not criteria.is_enough(total, @pairs.size) { return :inconclusive(:small_difference) }
  if is_lost_in_scatter(@pairs) { return :inconclusive(:scattered) }
  if criteria.min_stops > 1 and @shares.any((_, share) => {
    not criteria.is_enough(total - share.total_difference, @pairs.size - share.pair_count)
  }) {
    return :inconclusive(:rests_on_one_stop)
  }

  :separated(subtract_energy(@running_level(), @background_level()))
}

// Returns true if differences that add up to `total` hundredths of a dB have a large enough mean.
fn Criteria.is_enough(self, total: Int, pair_count: Int) -> Bool {
  pair_count > 0 and total >= @min_difference.units * pair_count
}

// The sum of the pairs' differences, in hundredths of a dB.
pub spec fn total_difference(pairs: [Pair]) -> Int {
  pairs.sum(pair => pair.running.reading.value.units)
    - pairs.sum(pair => pair.background.reading.value.units)
}

// Taking the share away leaves some pairs, and a mean difference that's large enough.
spec fn leaves_enough(pairs: [Pair], share: Share, criteria: Criteria) -> Bool {
  left = pairs.size - share.pair_count
  left > 0
    and total_difference(pairs) - share.total_difference >= criteria.min_difference.units * left
}

// A pair's difference, in hundredths of a dB. The claims go by this and not by
// Pair.difference, so that a slip there can't change them too.
spec fn spec_difference(pair: Pair) -> Int {
  pair.running.reading.value.units - pair.background.reading.value.units
}

// The sum of the squares of how far each pair's difference is from `total / count`, times count².
spec fn spread(pairs: [Pair], total: Int, count: Int) -> Int {
  pairs.sum(
    pair => (count * spec_difference(pair) - total) * (count * spec_difference(pair) - total)
  )
}

// The mean difference is no further from 0 than twice its standard error. For n pairs, the mean is
// total / n, and the square of its standard error is spread / (n³ × (n − 1)).
spec fn is_within_scatter(pairs: [Pair]) -> Bool {
  (total, count) = (total_difference(pairs), pairs.size)
  total * total * count * (count - 1) <= 4 * spread(pairs, total, count)
}

// Returns true if the mean difference is no more than twice its standard error.
fn is_lost_in_scatter(pairs: [Pair]) -> Bool {
  claim result == is_within_scatter(pairs)

  proof scatter_from_sums(pairs)
  count = i128(pairs.size)
  sum = i128(pairs.sum(pair => pair.difference().units))
  squares = i128(pairs.sum(pair => pair.difference().units.pow(2)))
  prove squares == square_sum(pairs) by {
    sum_same(
      pairs,
      pair => pair.difference().units.pow(2),
      pair => spec_difference(pair) * spec_difference(pair),
    )
  }

  // This is mean² <= 4 × variance / count, multiplied out so that nothing is rounded.
  sum * sum * (count - 1) <= 4 * (count * squares - sum * sum)
}

// Returns the level that, added to the background, gives the total.
fn subtract_energy(total: F64, background: F64) -> F64 {
  total + 10.0 * (1.0 - 10.0.pow((background - total) / 10.0)).log10()
}
