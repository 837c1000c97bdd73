import ./fixtures { minutes }
import ./losses { Tally }

test "a usable stop is counted with the first usable one in its shutdown" {
  // Each row has a stop's shutdown, and how many of its readings were paired.
  rows = [(1, 0), (1, 2), (1, 0), (1, 1), (1, 3), (2, 1), (3, 1), (3, 1)]
  all_stops = List.filled_by(rows.size, at => Stop {
    span: minutes(2 * at, 2 * at + 1),
    shutdown: Shutdown { runs_before: rows[at].0 },
    outcome: :measured(Tally { paired: rows[at].1 }),
  })

  expect counted_with(all_stops) == [none, none, none, 2, 2, none, none, 7]
}
