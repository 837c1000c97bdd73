// Says whether a span of time is known to have been dry.
import ./series { Series }
import ./spans { Span }

// How much fell doesn't matter, since any rain spoils a sound reading.
pub type Rain = dry | wet

// Returns none if no rain was recorded, but the log has a gap during the span.
pub fn during(log: Series<Rain>, span: Span) -> Rain? {
  claim (result == :dry) == is_known_dry(log, span)
  claim (result == :wet)
    == any record in log.readings { record.span.overlaps(span) and record.value == :wet }

  records = log.during(span)
  if records.any(record => record.value == :wet) { return :wet }
  if series.covers(records, span) { :dry } else { none }
}

// The log has a record for all of the span, and none of those has rain.
pub spec fn is_known_dry(log: Series<Rain>, span: Span) -> Bool {
  series.is_covered(log.readings, span) and every record in log.readings {
    if record.span.overlaps(span) { record.value == :dry }
  }
}
