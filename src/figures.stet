// Rounds a bin's levels to the figures that the report prints. The table of levels and the verdicts
// against a limit both go by these, so they always agree. Nothing else does: whether a bin gets a
// level, and what that level is, go by the unrounded means.
import ./binning { Bin }

// In dB, to a tenth.
pub type Figure = Decimal(1)

pub fn running(bin: Bin) -> Figure {
  spec total = bin.pairs.sum(pair => pair.running.reading.value.units)
  claim is_rounded_mean(result, total, bin.pairs.size)

  round_mean(bin.pairs.sum(pair => pair.running.reading.value.units), bin.pairs.size)
}

pub fn background(bin: Bin) -> Figure {
  spec total = bin.pairs.sum(pair => pair.background.reading.value.units)
  claim is_rounded_mean(result, total, bin.pairs.size)

  round_mean(bin.pairs.sum(pair => pair.background.reading.value.units), bin.pairs.size)
}

pub fn difference(bin: Bin) -> Figure {
  claim is_rounded_mean(result, binning.total_difference(bin.pairs), bin.pairs.size)

  round_mean(bin.pairs.sum(pair => pair.difference().units), bin.pairs.size)
}

// The turbines' level comes from a logarithm, so it's the only figure that's rounded from a float.
pub fn turbine_level(decibels: F64) -> Figure {
  Figure.units((10.0 * decibels).round().to_int() else panic("a level is finite"))
}

// This works in whole numbers, since a float could put an exact half on either side.
fn round_mean(hundredths: Int, count: Int) -> Figure {
  Figure.units((hundredths + 5 * count).floor_div(10 * count))
}

// The figure is the tenth that's nearest to `total / count` hundredths, or the higher of two.
spec fn is_rounded_mean(figure: Figure, total: Int, count: Int) -> Bool {
  (10 * figure.units - 5) * count <= total < (10 * figure.units + 5) * count
}
