// Finds the closest free sample in a similar wind, without going over the same ones for each
// reading.
import ./spans { Span }
import ./surveys { Sample, Wait }
import ./wind { Tolerance, Wind }

// The running samples that background samples choose from.
pub type Pool {
  pub readonly samples: [Sample],
  pub readonly tolerance: Tolerance,
  pub readonly is_used: List<Bool>,
  blocks: List<Block>,
  passed: Passed?,
}
  claim surveys.is_in_order(@samples) and @is_used.size == @samples.size
  claim @blocks.size == @samples.size / block_size + 1
  claim every at in 0..@samples.size {
    @is_used[at] or @blocks[at / block_size].has(@samples[at].wind.speed.units)
  }
  claim if @passed is some(passed) { is_true_of(passed, @samples, @is_used, @tolerance) }

const block_size = 128

// The range of speeds, in hundredths, among the free samples at block_size positions in a row. A
// search jumps over a block that's used up, or that's all too slow or too fast.
data Block { slowest: Int, fastest: Int }

spec fn Block.has(self, speed: Int) -> Bool { @slowest <= speed <= @fastest }

fn block_start(at: Int) -> Int { at - at % block_size }

fn block_of(samples: [Sample], is_used: [Bool], number: Int) -> Block {
  require is_used.size == samples.size, 0 <= number <= samples.size / block_size
  claim every at in 0..samples.size {
    if at / block_size == number and not is_used[at] { result.has(samples[at].wind.speed.units) }
  }

  var block = Block { slowest: Int.max_value(), fastest: Int.min_value() }
  for at in number * block_size..min((number + 1) * block_size, samples.size) {
    if is_used[at] { continue }
    speed = samples[at].wind.speed.units
    block = Block { slowest: min(block.slowest, speed), fastest: max(block.fastest, speed) }
  }

  block
}

// The latest search found that no sample in from..to is both free and similar to this wind. One
// wind record may describe thousands of sound readings, and each can carry on from there.
data Passed { wind: Wind, from: Int, to: Int }

spec fn is_true_of(
  passed: Passed,
  samples: [Sample],
  is_used: [Bool],
  tolerance: Tolerance,
) -> Bool {
  is_used.size == samples.size
    and 0 <= passed.from <= passed.to <= samples.size
    and every at in passed.from..passed.to {
      is_used[at] or not wind.is_within(passed.wind, samples[at].wind, tolerance)
    }
}

pub fn Pool.new(samples: [Sample], tolerance: Tolerance) -> Pool {
  proved require surveys.is_in_order(samples)
  claim result.samples == samples and result.tolerance == tolerance
  claim not result.is_used.has(true)

  is_used = List.filled(samples.size, false)
  blocks =
    List.filled_by(samples.size / block_size + 1, number => block_of(samples, is_used, number))
  Pool { samples, tolerance, is_used, blocks, passed: none }
}

pub fn Pool.use(edit self, at: Int) {
  require 0 <= at < @samples.size

  @is_used[at] = true
  @blocks[at / block_size] = block_of(@samples, @is_used, at / block_size)
}

// The sample at this position is free, near enough, and in a similar wind.
pub spec fn Pool.offers(self, at: Int, sample: Sample, max_gap: Wait) -> Bool {
  0 <= at < @samples.size
    and not @is_used[at]
    and @samples[at].reading.span.start - sample.reading.span.end <= max_gap
    and sample.reading.span.start - @samples[at].reading.span.end <= max_gap
    and wind.is_within(sample.wind, @samples[at].wind, @tolerance)
}

// Returns the position of the closest free sample with a similar wind. The earlier one wins a tie.
pub fn Pool.find_partner(edit self, sample: Sample, max_gap: Wait) -> Int? {
  claim @samples == old @samples and @is_used == old @is_used and @tolerance == old @tolerance
  claim if result is some(at) { @offers(at, sample, max_gap) }
  claim every other in 0..@samples.size {
    if @offers(other, sample, max_gap) {
      result is some(at) and (at == other or is_preferred(sample, @samples[at], @samples[other]))
    }
  }

  span = sample.reading.span
  (first, end) = find_nearby(@samples, span, max_gap)
  middle = @samples.partition_point(other => other.reading.span.end <= span.start)
  var from = middle, to = middle
  if @passed is some(passed) and passed.wind == sample.wind and passed.from <= middle <= passed.to {
    (from, to) = (passed.from, passed.to)
  }

  while first < from and not @suits(from - 1, sample.wind) {
    from = if @may_suit(from - 1, sample.wind) { from - 1 } else { block_start(from - 1) }
  }

  while to < end and not @suits(to, sample.wind) {
    to = if @may_suit(to, sample.wind) { to + 1 } else { min(block_start(to) + block_size, end) }
  }

  @passed = Passed { wind: sample.wind, from, to }

  // Each side has stopped at its closest sample that suits, unless it ran out.
  later: Int? = if to < end { to } else { none }
  if from <= first { return later }
  earlier_gap = span.gap(@samples[from - 1].reading.span)
  if later is some(at) and span.gap(@samples[at].reading.span) < earlier_gap {
    at
  } else {
    from - 1
  }
}

fn Pool.suits(self, at: Int, wanted: Wind) -> Bool {
  not @is_used[at] and wind.is_similar(wanted, @samples[at].wind, @tolerance)
}

// Returns false if nothing in this position's block suits.
fn Pool.may_suit(self, at: Int, wanted: Wind) -> Bool {
  block = @blocks[at / block_size]
  block.slowest <= wanted.speed.units + @tolerance.speed.units
    and wanted.speed.units - @tolerance.speed.units <= block.fastest
}

// `first` is closer to the sample than `second` is, or as close and earlier.
pub spec fn is_preferred(sample: Sample, first: Sample, second: Sample) -> Bool {
  (span, a, b) = (sample.reading.span, first.reading.span, second.reading.span)
  span.gap(a) < span.gap(b) or (span.gap(a) == span.gap(b) and a.start < b.start)
}

// Returns the positions of the samples that are at most `max_gap` from the span, as a start and an
// end.
pub fn find_nearby(samples: [Sample], span: Span, max_gap: Wait) -> (Int, Int) {
  claim 0 <= result.0 <= result.1 <= samples.size
  claim if surveys.is_in_order(samples) {
    every at in 0..samples.size {
      (result.0 <= at < result.1) == (span.gap(samples[at].reading.span) <= max_gap)
    }
  }

  from = samples.partition_point(other => span.start - other.reading.span.end > max_gap)
  count = samples[from..].partition_point(other => other.reading.span.start - span.end <= max_gap)
  (from, from + count)
}
