import ./fixtures { event_log, minute, minutes }

test "the farm is still from the last stop to the first start" {
  log = event_log(100, [
    (0, "A", :running),
    (0, "B", :running),
    (10, "A", :slowing),
    (12, "A", :stopped),
    (15, "B", :stopped),
    (40, "B", :starting),
    (42, "A", :running),
    (45, "B", :running),
  ])

  expect log.periods_of_all(["A", "B"], :stopped) == [minutes(15, 40)]
  expect log.periods_of_all(["A", "B"], :running) == [minutes(0, 10), minutes(45, 100)]
  expect log.periods_of_all(["A"], :stopped) == [minutes(12, 42)]
}

test "a turbine that has reported nothing isn't known to be stopped" {
  log = event_log(100, [(0, "A", :stopped), (30, "B", :stopped)])
  expect log.periods_of_all(["A", "B"], :stopped) == [minutes(30, 100)]
  expect log.periods_of_all(["A", "C"], :stopped).is_empty()
}

test "a repeated state continues a period, and an unknown one breaks it" {
  log = event_log(50, [
    (0, "A", :stopped),
    (10, "A", :stopped),
    (20, "A", :unknown),
    (30, "A", :stopped),
  ])

  expect log.periods_of("A", :stopped) == [minutes(0, 20), minutes(30, 50)]
}

test "two states at one instant leave the turbine unknown, in either order" {
  var log = event_log(50, [
    (0, "A", :stopped),
    (10, "A", :running),
    (10, "A", :stopped),
    (30, "A", :stopped),
  ])

  if each(false, true) { log.events.reverse() }
  expect log.periods_of("A", :stopped) == [minutes(0, 10), minutes(30, 50)]
  expect log.periods_of("A", :running).is_empty()
  expect log.conflicts("A") == [minute(10)]
}

test "nothing is known past the end of the log" {
  log = event_log(20, [(0, "A", :stopped), (30, "A", :running)])
  expect log.periods_of("A", :stopped) == [minutes(0, 20)]
  expect log.periods_of("A", :running).is_empty()
}

fn lapse(start: Int, from: State, end: Int, to: State) -> Lapse {
  Lapse { span: minutes(start, end), from, to }
}

test "a missing restart or stop loses just the time from the last repeat" {
  (from, to) = each<(State, State)>((:stopped, :slowing), (:running, :starting))
  log = event_log(50, [(0, "A", from), (10, "A", from), (20, "B", from), (30, "A", to)])
  expect log.periods_of("A", from) == [minutes(0, 10)]
  expect log.lapses("A") == [lapse(10, from, 30, to)]
}

test "an event shows a lapse even if it conflicts with another, and rows may be doubled" {
  other = each(State.all)
  var log =
    event_log(50, [(0, "A", :stopped), (0, "A", :stopped), (10, "A", other), (10, "A", :slowing)])

  if each(false, true) { log.events.reverse() }
  expect log.periods_of("A", :stopped).is_empty()
  expect log.lapses("A") == [lapse(0, :stopped, 10, :slowing)]
}

test "no lapse starts at a conflict" {
  var log = event_log(50, [(0, "A", :stopped), (0, "A", :running), (10, "A", :slowing)])
  if each(false, true) { log.events.reverse() }
  expect log.conflicts("A") == [minute(0)]
  expect log.lapses("A").is_empty()
}

test "an event from the end of the log on shows a lapse, however late it comes" {
  (from, to) = each<(State, State)>((:stopped, :slowing), (:running, :starting))
  at = each(20, 21, 1_000_000)
  log = event_log(20, [(0, "A", from), (10, "A", from), (at, "A", to)])
  expect log.periods_of("A", from) == [minutes(0, 10)]
  expect log.lapses("A") == [lapse(10, from, at, to)]
}

test "no lapse or conflict starts from the end of the log on" {
  at = each(20, 21)
  log = event_log(20, [
    (0, "A", :stopped),
    (at, "A", :stopped),
    (30, "A", :slowing),
    (30, "A", :running),
  ])

  expect log.periods_of("A", :stopped) == [minutes(0, 20)]
  expect log.lapses("A").is_empty() and log.conflicts("A").is_empty()
}
