// Groups the pairs into bins by their wind speed. Each bin is a row of the table of levels.
import ./pairing { Pair }
import ./shutdowns { Shutdown }
import ./stops { Stop }

// The pairs whose wind speed is nearest to a whole number of meters per second, and the share of
// each shutdown that they're from.
pub data Bin { speed: Int, pairs: List<Pair>, shares: Map<Shutdown, Share> }

// How many of a bin's pairs are from one shutdown, and the sum of their differences, in hundredths
// of a dB.
pub data Share { pair_count: Int = 0, total_difference: Int = 0 }

pub fn Bin.shutdown_count(self) -> Int { @shares.size }

pub fn bin_speed(pair: Pair) -> Int {
  claim is_nearest(result, pair)

  (pair.background.wind.speed.units + pair.running.wind.speed.units + 100) / 200
}

// Returns the bins that have pairs, slowest first.
pub fn bins(pairs: [Pair], all_stops: [Stop]) -> List<Bin> {
  proved require stops.are_in_order(all_stops)

  // Each bin has just the pairs at its speed, in their order. No two have the same speed.
  claim every bin in result {
    bin.pairs.size > 0 and bin.pairs == pairs.filter(pair => is_nearest(bin.speed, pair))
  }

  claim every j in 0..result.size {
    every i in 0..j { result[i].speed < result[j].speed }
  }

  // Every pair is in exactly one bin.
  claim every pair in pairs {
    any bin in result { bin.pairs.has(pair) }
  }

  claim every j in 0..result.size {
    every i in 0..j {
      every pair in result[i].pairs { not result[j].pairs.has(pair) }
    }
  }

  claim every bin in result { are_shares(bin.shares, bin.pairs, all_stops) }

  speeds = Set.of(pairs.map(pair => bin_speed(pair))).keys().sorted()
  speeds.map(speed => {
    at_speed = pairs.filter(pair => bin_speed(pair) == speed)
    Bin { speed, pairs: at_speed, shares: shares_of(at_speed, all_stops) }
  })
}

fn shares_of(pairs: [Pair], all_stops: [Stop]) -> Map<Shutdown, Share> {
  proved require stops.are_in_order(all_stops)
  claim are_shares(result, pairs, all_stops)

  var shares = Map<Shutdown, Share>()
  for at, pair in pairs {
    invariant are_shares(shares, pairs[..at], all_stops)

    edit share = shares.get_or_insert(shutdowns.of_pair(all_stops, pair), Share {})
    share.pair_count += 1
    share.total_difference += pair.difference().units
  }

  shares
}

// The spec functions below define the claims' terms.

// The mean of the pair's two wind speeds rounds to this many meters per second. A half rounds up.
spec fn is_nearest(speed: Int, pair: Pair) -> Bool {
  200 * speed - 100
    <= pair.background.wind.speed.units + pair.running.wind.speed.units
    < 200 * speed + 100
}

// Each shutdown that any of the pairs are from has its share of them, and no other has one.
pub spec fn are_shares(shares: Map<Shutdown, Share>, pairs: [Pair], all_stops: [Stop]) -> Bool {
  every shutdown: Shutdown {
    own = pairs.filter(pair => shutdowns.is_from(all_stops, shutdown, pair))
    match shares.get(shutdown) {
      some(share) => own.size > 0
        and share.pair_count == own.size
        and share.total_difference == total_difference(own)
      none => own.size == 0
    }
  }
}

// The sum of the pairs' differences, in hundredths of a dB.
pub spec fn total_difference(pairs: [Pair]) -> Int {
  pairs.sum(pair => pair.running.reading.value.units)
    - pairs.sum(pair => pair.background.reading.value.units)
}
