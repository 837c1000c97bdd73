// Short ways to write times and logs in tests. Times are minutes after midnight on 1 March 2026.
import ./pairing { Rules }
import ./rain { Rain }
import ./series { Reading, Series }
import ./spans { Span }
import ./surveys { Conditions, Level, Survey, Trim }
import ./turbines { Event, EventLog, State }
import ./wind { Speed, Tolerance, Wind }

pub fn minute(n: Int) -> Moment { Moment.from_seconds(1_772_323_200) + n * 1m }

pub fn minutes(start: Int, end: Int) -> Span { Span { start: minute(start), end: minute(end) } }

pub fn event_log(end: Int, events: [(Int, Text, State)]) -> EventLog {
  EventLog {
    events: events.map(((at, turbine, state)) => Event { time: minute(at), turbine, state }),
    end: minute(end),
  }
}

// Each row has a start, an end and a value. Lines are numbered as if below a header.
pub fn series_of<T: Copy>(rows: [(Int, Int, T)]) -> Series<T> {
  var readings = List<Reading<T>>()
  for at, (start, end, value) in rows {
    readings.push(Reading { span: minutes(start, end), value, line: at + 2 })
  }

  Series.new(readings)
}

// A dry hour at 6 m/s in which one turbine stops once. Each minute has a sound reading, of 45 dB
// while it runs and 38 dB while it's stopped.
pub fn survey_with_stop(stop: Int, restart: Int, log_end: Int = 60) -> Survey {
  rows = List.filled_by(60, at => (at, at + 1, Level(if stop <= at < restart { 38 } else { 45 })))
  Survey {
    turbines: ["A"],
    events: event_log(log_end, [
      (0, "A", :running),
      (stop, "A", :stopped),
      (restart, "A", :running),
    ]),
    wind: series_of([(0, 60, Wind { speed: 6, direction: none })]),
    rain: series_of([(0, 60, Rain.dry)]),
    sound: series_of(rows),
  }
}

pub fn rules(max_gap: Duration = 1h, trim: Duration = 0s) -> Rules {
  Rules {
    trim: Trim { after_change: trim, before_change: trim },
    max_gap,
    wind: Tolerance { speed: 0.5, angle: 30 },
    conditions: Conditions {},
  }
}

pub fn wind_log(rows: [(Int, Int, Speed)]) -> Series<Wind> {
  series_of(rows.map(((start, end, speed)) => (start, end, Wind { speed, direction: none })))
}
