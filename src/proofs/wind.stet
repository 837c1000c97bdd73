// Why a mean speed is never outside the speeds that it's the mean of.
part of wind

spec fn weights(records: [Reading<Wind>], span: Span) -> Int {
  records.sum(record => weight(record, span))
}

// Records that cover a span, and are apart, describe each instant of it once.
proof fn weights_fill_span(records: [Reading<Wind>], span: Span) {
  require series.is_in_order(records), series.is_covered(records, span)
  require every record in records { record.span.overlaps(span) }
  claim weights(records, span) == span.end.micros() - span.start.micros()

  prove series.is_logged(records, span.start)
  prove every at in 0..records.size {
    if records[at].span.end < span.end {
      at + 1 < records.size and records[at + 1].span.start == records[at].span.end
    }
  }

  prove every at in 0..records.size {
    weights(records[..at + 1], span)
      == min(records[at].span.end, span.end).micros() - span.start.micros()
  }
}

proof fn weighted_speeds_are_bounded(records: [Reading<Wind>], span: Span, bound: Int) {
  require every record in records { record.span.overlaps(span) }
  claim if every record in records { record.value.speed.units >= bound } {
    weighted_speeds(records, span) >= bound * weights(records, span)
  }

  claim if every record in records { record.value.speed.units <= bound } {
    weighted_speeds(records, span) <= bound * weights(records, span)
  }
}

proof fn mean_is_between(records: [Reading<Wind>], span: Span, mean: Speed) {
  require series.is_in_order(records), series.is_covered(records, span)
  require every record in records { record.span.overlaps(span) }
  require is_weighted_mean(records, span, mean)
  claim any record in records { record.value.speed <= mean }
  claim any record in records { record.value.speed >= mean }

  weights_fill_span(records, span)
  weighted_speeds_are_bounded(records, span, mean.units + 1)
  weighted_speeds_are_bounded(records, span, mean.units - 1)
}
