// Decides which stops count as one. A shutdown lasts until all the turbines are known to have run
// again, so a failed start or a loss of contact may leave it listed as several stops.
//
// The report and the options say "stop" for both. It's shutdowns that the Stops figure and
// --min-stops count, and a whole shutdown that's left out to see whether a level rests on it.
part proofs/shutdowns

import ./pairing { Pair }
import ./partial_stops { is_partial }
import ./spans { Span }
import ./stops { Stop }
import ./surveys { Survey, is_running, is_still }

// A shutdown is known by how many periods with all the turbines running were over before it.
pub data Shutdown { runs_before: Int }

// Returns the shutdown that a stop over the span is part of.
pub fn during(span: Span, running: [Span]) -> Shutdown {
  proved require spans.are_apart(running)
  claim is_during(result, span, running)

  Shutdown { runs_before: running.partition_point(period => period.end <= span.start) }
}

// Returns the shutdown that a pair's background reading is from.
pub fn of_pair(all_stops: [Stop], pair: Pair) -> Shutdown {
  proved require stops.are_in_order(all_stops)
  claim every shutdown: Shutdown { is_from(all_stops, shutdown, pair) == (shutdown == result) }

  all_stops[stops.stop_number(all_stops, pair) - 1].shutdown
}

// Returns an item for each stop. If the stop is usable, and so is an earlier one in its shutdown,
// that's the number of the first of those.
pub fn counted_with(all_stops: [Stop]) -> List<Int?> {
  var found = List<Int?>(), first_usable = Map<Shutdown, Int>()
  for at, stop in all_stops {
    if stop.is_usable() {
      found.push(first_usable.get(stop.shutdown))
      _ = first_usable.get_or_insert(stop.shutdown, at + 1)
    } else {
      found.push(none)
    }
  }

  found
}

// The spec functions below define the claims' terms.

// Just the first `runs_before` of the running periods were over by the start of the span.
pub spec fn is_during(shutdown: Shutdown, span: Span, running: [Span]) -> Bool {
  0 <= shutdown.runs_before <= running.size and every at in 0..running.size {
    (at < shutdown.runs_before) == (running[at].end <= span.start)
  }
}

// The pair's background reading is from one of the shutdown's stops.
pub spec fn is_from(all_stops: [Stop], shutdown: Shutdown, pair: Pair) -> Bool {
  any stop in all_stops {
    stop.shutdown == shutdown and stop.span.overlaps(pair.background.reading.span)
  }
}

// At some time after one span and before the other, all the turbines are known to be running.
pub spec fn runs_between(survey: Survey, earlier: Span, later: Span) -> Bool {
  any span: Span {
    earlier.end <= span.start and span.end <= later.start and is_running(survey, span)
  }
}
