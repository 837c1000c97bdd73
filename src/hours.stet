// The hours of each day that a permit applies to, by a local clock.
import tzdata
import zone { Zone }
import ./spans { Span }

// In minutes after midnight.
pub type ClockTime = Int where 0 <= it < 24 * 60

// It spans midnight if `to` is the earlier time.
pub data Window { from: ClockTime, to: ClockTime } where from != to

pub data Hours { window: Window, zone_name: Text, zone: Zone }

pub type ZoneName = Text
  where tzdata.load(it) is not none, "must be an IANA name, such as Europe/London, or UTC"

const micros_in_minute = 60_000_000
const micros_in_day = 24 * 60 * micros_in_minute

pub Window is Shown {
  fn text(self) -> Text { "{clock_text(@from)}-{clock_text(@to)}" }
}

pub Window is FromText {
  misfit = "must be two different times from 00:00 to 23:59, as in 23:00-07:00"

  fn read(text: Str) -> Window? {
    (first, second) = text.cut('-')
    (from, to) = (try parse_clock(first), try parse_clock(try second))
    if from == to { none } else { Window { from, to } }
  }
}

fn parse_clock(text: Str) -> ClockTime? {
  (hour_digits, some(minute_digits)) = text.cut(':') else return none
  if hour_digits.size != 2 or minute_digits.size != 2 { return none }
  (hour, minute) = (try hour_digits.parse_digits(10), try minute_digits.parse_digits(10))
  if hour < 24 and minute < 60 { 60 * hour + minute } else { none }
}

pub fn clock_text(time: ClockTime) -> Text { "{(time / 60).zero_pad(2)}:{(time % 60).zero_pad(2)}" }

pub fn Hours.new(window: Window, zone_name: ZoneName) -> Hours {
  Hours { window, zone_name, zone: tzdata.load(zone_name) else panic("a ZoneName names a zone") }
}

// At this instant, the zone's clock shows a time within the hours.
spec fn is_within(hours: Hours, time: Moment) -> Bool {
  shown = (time.micros() + 1_000_000 * hours.zone.offset_at(time).seconds).floor_mod(micros_in_day)
  (from, to) = (hours.window.from * micros_in_minute, hours.window.to * micros_in_minute)
  if from < to { from <= shown < to } else { from <= shown or shown < to }
}

pub spec fn is_within_throughout(hours: Hours, span: Span) -> Bool {
  every time: Moment {
    if span.start <= time < span.end { is_within(hours, time) }
  }
}

// The clocks may jump out of the hours and run back into them during one reading, so its two ends
// aren't enough. This tests each stretch between changes.
pub fn Hours.contain(self, span: Span) -> Bool {
  claim result == is_within_throughout(self, span)

  var start = span.start
  while start < span.end {
    end = min(@zone.next_change(start) else span.end, span.end)
    closing = start + @time_left(start)
    if closing < end {
      prove not is_within(self, closing)
      return false
    }

    start = end
  }

  true
}

// Returns how long the hours would last from this time, if the clocks didn't change. Outside the
// hours, that's 0.
fn Hours.time_left(self, time: Moment) -> Duration {
  local = time.micros() + 1_000_000 * @zone.offset_at(time).seconds
  (from, to) = (@window.from * micros_in_minute, @window.to * micros_in_minute)
  1us * max((to - from).floor_mod(micros_in_day) - (local - from).floor_mod(micros_in_day), 0)
}
