// Estimates the turbines' own sound level at each wind speed.
import ./pairing { Pair }
import ./surveys { Decibels }

pub type MinDifference = Decibels where 0 < it <= 100

// It takes two pairs to see any scatter.
pub type MinPairs = Int where it >= 2

// What it takes to separate the turbines from the background.
pub data Criteria { min_difference: MinDifference, min_pairs: MinPairs }

pub type Doubt = too_few_pairs | small_difference | scattered

pub type Verdict = separated(decibels: F64) | inconclusive(Doubt)

// The pairs whose wind speed is nearest to a whole number of meters per second.
pub data Bin { speed: Int, pairs: List<Pair> }

// A pair is binned by the mean of its two wind speeds, and a half rounds up.
pub fn bin_speed(pair: Pair) -> Int {
  claim 200 * result - 100 <= (pair.background.wind.speed + pair.running.wind.speed).units
  claim (pair.background.wind.speed + pair.running.wind.speed).units < 200 * result + 100

  (pair.background.wind.speed.units + pair.running.wind.speed.units + 100) / 200
}

// Returns the bins that have pairs, slowest first.
pub fn bins(pairs: [Pair]) -> List<Bin> {
  speeds = Set.of(pairs.map(pair => bin_speed(pair))).keys().sorted()
  speeds.map(speed => Bin { speed, pairs: pairs.filter(pair => bin_speed(pair) == speed) })
}

// Levels are averaged as decibels and not as energy, so that one passing tractor doesn't take over.
pub fn Bin.running_level(self) -> F64 { mean(@pairs, pair => pair.running.reading.value) }

pub fn Bin.background_level(self) -> F64 { mean(@pairs, pair => pair.background.reading.value) }

fn mean(pairs: [Pair], level: fn(Pair) -> Decibels) -> F64 {
  F64(pairs.sum(pair => level(pair))) / F64(pairs.size)
}

fn difference(pair: Pair) -> Decibels { pair.running.reading.value - pair.background.reading.value }

pub fn Bin.verdict(self, criteria: Criteria) -> Verdict {
  claim if result is :separated(_) {
    @pairs.size >= criteria.min_pairs
      and excess(@pairs) >= criteria.min_difference.units * @pairs.size
  }

  // Turbines are never blamed for a sound that was at least as loud without them.
  claim if every pair in @pairs { pair.running.reading.value <= pair.background.reading.value } {
    result is :inconclusive(_)
  }

  // Neither of these reasons is given unless it's true.
  claim (result is :inconclusive(:too_few_pairs)) == (@pairs.size < criteria.min_pairs)
  claim if result is :inconclusive(:small_difference) {
    excess(@pairs) < criteria.min_difference.units * @pairs.size
  }

  if @pairs.size < criteria.min_pairs { return :inconclusive(:too_few_pairs) }
  if @pairs.sum(pair => difference(pair).units) < criteria.min_difference.units * @pairs.size {
    return :inconclusive(:small_difference)
  }

  if is_lost_in_scatter(@pairs) { return :inconclusive(:scattered) }
  :separated(subtract_energy(@running_level(), @background_level()))
}

// How much louder the running readings are than the background ones, in all, in hundredths of a dB.
spec fn excess(pairs: [Pair]) -> Int {
  pairs.sum(pair => pair.running.reading.value.units)
    - pairs.sum(pair => pair.background.reading.value.units)
}

// Returns true if the mean difference is no more than twice its standard error.
fn is_lost_in_scatter(pairs: [Pair]) -> Bool {
  count = i128(pairs.size)
  sum = i128(pairs.sum(pair => difference(pair).units))
  squares = i128(pairs.sum(pair => difference(pair).units.pow(2)))

  // This is mean² <= 4 × variance / count, multiplied out so that nothing is rounded.
  sum * sum * (count - 1) <= 4 * (count * squares - sum * sum)
}

// Returns the level that, added to the background, gives the total.
fn subtract_energy(total: F64, background: F64) -> F64 {
  total + 10.0 * (1.0 - 10.0.pow((background - total) / 10.0)).log10()
}
