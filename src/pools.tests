import random
import ./fixtures { minutes }
import ./series { Reading }
import ./wind { MetersPerSecond }

// Each minute has a sample. The wind holds for a while, which may be a minute or several blocks.
fn random_samples(edit rng: random.Rng, count: Int) -> List<Sample> {
  var samples = List<Sample>()
  while samples.size < count {
    held = Wind { speed: MetersPerSecond.units(50 * rng.below(5)), direction: 30 * rng.below(3) }
    for _ in 0..min(rng.between(1, [1, 20, 400][rng.below(3)]), count - samples.size) {
      reading = Reading<surveys.Level> {
        span: minutes(samples.size, samples.size + 1),
        value: 40,
        line: 2,
      }

      samples.push(Sample { reading, wind: held })
    }
  }

  samples
}

// The random surveys in model.tests are too short to fill a block.
test "a pool of several blocks offers what a plain search finds" (seed: u32) {
  var rng = random.new(seed)
  all = random_samples(edit rng, 5 * block_size)
  (stop, restart) = (rng.below(3 * block_size), rng.between(3 * block_size, 4 * block_size))
  (max_gap, tolerance) = (rng.below(all.size) * 1m, Tolerance { speed: 0.5, angle: 30 })
  running = all[..stop] + all[restart..]

  var pool = Pool.new(running, tolerance), free = copy running
  for sample in all[stop..restart] {
    span = sample.reading.span
    expected = free
      .filter(
        other => span.gap(other.reading.span) <= max_gap
          and wind.is_similar(sample.wind, other.wind, tolerance)
      )
      .min_by(other => (span.gap(other.reading.span), other.reading.span.start))

    found = pool.find_partner(sample, max_gap)
    expect found.map(at => running[at]) == expected
    if found is some(at) and rng.chance(0.9) {
      pool.use(at)
      free.retain(other => other != running[at])
    }
  }
}
