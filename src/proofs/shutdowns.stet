// Why two stops are in different shutdowns exactly when all the turbines ran between them.
part of shutdowns

pub proof fn runs_divide_stops(survey: Survey, running: [Span], all_stops: [Stop]) {
  require stops.are_in_order(all_stops)
  require every span: Span { is_running(survey, span) == spans.encloses(running, span) }
  require every stop in all_stops { is_still(survey, stop.span) or is_partial(survey, stop.span) }
  require every stop in all_stops { is_during(stop.shutdown, stop.span, running) }
  claim every j in 0..all_stops.size {
    every i in 0..j {
      (all_stops[i].shutdown != all_stops[j].shutdown)
        == runs_between(survey, all_stops[i].span, all_stops[j].span)
    }
  } by {
    run_divides_two_stops(survey, running, all_stops[i], all_stops[j])
  }
}

// No running period overlaps a stop, so one that ends between two stops' starts lies between them.
proof fn run_divides_two_stops(survey: Survey, running: [Span], earlier: Stop, later: Stop) {
  require earlier.span.end <= later.span.start
  require every span: Span { is_running(survey, span) == spans.encloses(running, span) }
  require is_still(survey, earlier.span) or is_partial(survey, earlier.span)
  require is_still(survey, later.span) or is_partial(survey, later.span)
  require is_during(earlier.shutdown, earlier.span, running)
  require is_during(later.shutdown, later.span, running)
  claim (earlier.shutdown != later.shutdown) == runs_between(survey, earlier.span, later.span)

  prove every period in running { is_running(survey, period) }
  prove every period in running {
    not period.overlaps(earlier.span) and not period.overlaps(later.span)
  }

  prove earlier.shutdown.runs_before <= later.shutdown.runs_before
  prove if earlier.shutdown.runs_before < later.shutdown.runs_before {
    between = running[earlier.shutdown.runs_before]
    earlier.span.end <= between.start
      and between.end <= later.span.start
      and is_running(survey, between)
  }
}
