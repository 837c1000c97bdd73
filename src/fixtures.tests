// Short ways to write times and logs in tests. Times are minutes after midnight on 1 March 2026.
import ./series { Reading, Series }
import ./spans { Span }
import ./turbines { Event, EventLog, State }

pub fn minute(n: Int) -> Moment { Moment.from_seconds(1_772_323_200) + n * 1m }

pub fn minutes(start: Int, end: Int) -> Span { Span { start: minute(start), end: minute(end) } }

pub fn event_log(end: Int, events: [(Int, Text, State)]) -> EventLog {
  EventLog {
    events: events.map(((at, turbine, state)) => Event { time: minute(at), turbine, state }),
    end: minute(end),
  }
}

// Each row has a start, an end and a value. Lines are numbered as if below a header.
pub fn series_of<T: Copy>(rows: [(Int, Int, T)]) -> Series<T> {
  var readings = List<Reading<T>>()
  for at, (start, end, value) in rows {
    readings.push(Reading { span: minutes(start, end), value, line: at + 2 })
  }

  Series.new(readings)
}
