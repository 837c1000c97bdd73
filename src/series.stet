// A log of measurements, each of which covers a span of time.
import ./spans { Span }

// `line` is where the reading is in its file.
pub data Reading<T> { span: Span, value: T, line: Int }

// What a row of a log holds. `no_data` is a number that a logger writes in place of a measurement.
pub type Entry<T> = measured(T) | blank | no_data

pub type Series<T> { pub readonly readings: List<Reading<T>>, pub readonly no_data_rows: Int = 0 }
  claim is_in_order(@readings)

pub data Overlap { line: Int, other_line: Int }

// Each reading ends before any later one starts.
pub spec fn is_in_order<T>(readings: [Reading<T>]) -> Bool {
  every j in 0..readings.size {
    every i in 0..j { readings[i].span.end <= readings[j].span.start }
  }
}

// Sorts the readings. It fails if two overlap, since the same time would then be counted twice.
pub fn Series.new<T: Copy>(take readings: List<Reading<T>>) -> Series<T> {
  claim if succeeds { is_permutation(result.readings, old readings) }

  readings.sort_by(reading => reading.span.start)
  for at in 0..readings.size {
    if at > 0 and readings[at].span.start < readings[at - 1].span.end {
      fail Overlap { line: readings[at].line, other_line: readings[at - 1].line }
    }
  }

  Series { readings }
}

// Leaves a gap for each row with no value. Those may not overlap any other either, or one row would
// say that a time was measured, and another that it wasn't.
pub fn from_entries<T: Copy>(take rows: List<Reading<Entry<T>>>) -> Series<T> {
  all = Series.new(rows)
  Series {
    readings: all.readings.filter_map(row => {
      :measured(value) = row.value else return none
      Reading { span: row.span, value, line: row.line }
    }),
    no_data_rows: all.readings.count(row => row.value is :no_data),
  }
}

// Returns the readings that share any time with the span.
pub fn Series.during(self, span: Span) -> [Reading<T>] {
  claim is_in_order(result)
  claim every reading in result { @readings.has(reading) and reading.span.overlaps(span) }
  claim every reading in @readings {
    if reading.span.overlaps(span) { result.has(reading) }
  }

  (from, to) = spans.find_overlapping(@readings, span, reading => reading.span)
  @readings[from..to]
}

// Every instant of the span is in one of the readings.
pub spec fn is_covered<T>(readings: [Reading<T>], span: Span) -> Bool {
  every time: Moment {
    if span.start <= time < span.end { is_logged(readings, time) }
  }
}

pub spec fn is_logged<T>(readings: [Reading<T>], time: Moment) -> Bool {
  any reading in readings { reading.span.start <= time < reading.span.end }
}

// Returns true if the readings during a span leave no gap in it.
pub fn covers<T>(readings: [Reading<T>], span: Span) -> Bool {
  proved require is_in_order(readings), every reading in readings { reading.span.overlaps(span) }
  claim result == is_covered(readings, span)

  var reached = span.start
  for reading in readings {
    if reading.span.start > reached { return false }
    reached = reading.span.end
  }

  reached >= span.end
}
