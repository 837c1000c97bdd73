import random
import time

fn hours(window: Str, zone_name: ZoneName) -> Hours {
  Hours.new(Window.read(window) else panic("that's a window"), zone_name)
}

fn utc(text: Str) -> Moment { time.parse("{text}:00Z") else panic("that's a time") }

fn lasting(start: Str, length: Duration) -> Span {
  Span { start: utc(start), end: utc(start) + length }
}

test "a reading may start at the first time and end at the second, but not go beyond" {
  (window, start) = each(("23:00-07:00", "2026-01-10T23:00"), ("09:00-17:00", "1969-12-30T09:00"))
  (chosen, whole) = (hours(window, "UTC"), lasting(start, 8h))
  expect chosen.contain(whole)
  expect not chosen.contain(Span { ..whole, start: whole.start - 1us })
  expect not chosen.contain(Span { ..whole, end: whole.end + 1us })
  expect not chosen.contain(Span { start: whole.end, end: whole.end + 1us })
}

test "a reading with both ends in the hours may still leave them" {
  expect not hours("23:00-07:00", "UTC").contain(lasting("2026-01-10T23:30", each(24h, 9000h)))
  expect not hours("12:01-12:00", "UTC").contain(lasting("2026-01-10T11:59", 3m))
}

test "a night is an hour shorter when the clocks go forward, and longer when they go back" {
  night = hours("23:00-07:00", "Europe/London")
  (start, length) = each(("2026-03-28T23:00", 7h), ("2026-10-24T22:00", 9h))
  expect night.contain(lasting(start, length))
  expect not night.contain(lasting(start, length + 1us))
}

test "a reading may end just as the clocks jump out of the hours" {
  early = hours("00:00-01:30", "Europe/London")
  expect early.contain(lasting("2026-03-29T00:50", 10m))
  expect not early.contain(lasting("2026-03-29T00:50", 10m + 1us))
}

test "the clocks may skip all the time that's outside the hours" {
  expect hours("01:45-01:15", "Europe/London").contain(lasting("2026-03-29T00:30", 1h))
}

test "the clocks may go back out of the hours during a reading" {
  // They show 01:30 to 02:00, and then 01:00 to 02:00.
  late = hours("01:30-07:00", "Europe/London")
  expect late.contain(lasting(each("2026-10-25T00:30", "2026-10-25T01:30"), 30m))
  expect not late.contain(lasting("2026-10-25T00:30", 90m))
}

test "the first and last times that a log can name are judged" {
  night = hours("23:00-07:00", "America/New_York")
  expect night.contain(lasting("0000-01-01T04:00", 1h))
  expect night.contain(lasting("9999-12-31T04:00", 8h))
  expect not night.contain(lasting("9999-12-31T23:00", 8h))
}

// These go forward and back by an hour, by half an hour, at midnight, and by a whole day.
const clock_changes: List<(Text, Text)> = [
  ("Europe/London", "2026-03-29T01:00"),
  ("Europe/London", "2026-10-25T01:00"),
  ("Australia/Lord_Howe", "2026-04-04T15:00"),
  ("America/Havana", "2026-03-08T05:00"),
  ("America/Santiago", "2026-04-05T03:00"),
  ("Pacific/Apia", "2011-12-30T10:00"),
]

test "near a change of the clocks, the answer is that of reading them each minute" (seed: u32) {
  var rng = random.new(seed)
  for (zone_name, change) in clock_changes {
    from = (23 * 60 + 15 * rng.below(20)) % 1440
    to = (from + 15 * [rng.between(1, 12), rng.between(84, 95)][rng.below(2)]) % 1440
    chosen = Hours.new(Window { from, to }, zone_name)
    (start, length) = (utc(change) + 5m * rng.between(-30, 12), 5 * rng.between(1, 30))
    shown = List.filled_by(length, at => chosen.zone.format("%H:%M", start + at * 1m))
    allowed = List.filled_by((to - from + 1440) % 1440, at => clock_text((from + at) % 1440))
    expect chosen.contain(Span { start, end: start + length * 1m })
      == Set.of(allowed).has_all(Set.of(shown))
  }
}

test "a window is two different times, as HH:MM" {
  expect Window.read("23:59-00:00") == Window { from: 1439, to: 0 }
  for text in [
    "", "23:00", "23:00-", "07:00-07:00", "23:00-24:00", "23:60-07:00", "23:00-7:00", "23:0-07:00",
    "2300-0700", "23:00:00-07:00:00", "23:00-07:00-08:00", "+3:00-07:00", "23:00 - 07:00",
  ] {
    expect Window.read(text) is none
  }
}
