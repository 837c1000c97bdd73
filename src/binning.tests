import ./fixtures { minutes }
import ./losses { Tally }
import ./series { Reading }
import ./surveys { Level, Sample }
import ./wind { Speed, Wind }

fn sample(level: Level, speed: Speed, at: Int = 0) -> Sample {
  Sample {
    reading: Reading { span: minutes(at, at + 1), value: level, line: 2 },
    wind: Wind { speed, direction: none },
  }
}

fn stop_at(at: Int, runs_before: Int) -> Stop {
  shutdown = Shutdown { runs_before }
  Stop { span: minutes(at, at + 1), shutdown, outcome: :measured(Tally { paired: 1 }) }
}

// Each row has a running level and a background level. They're dealt to the shutdowns in turn.
pub fn bin_of(levels: [(Level, Level)], shutdown_count: Int = 2) -> Bin {
  pairs = List.filled_by(levels.size, at => {
    Pair { running: sample(levels[at].0, 6), background: sample(levels[at].1, 6, at) }
  })

  bins(pairs, List.filled_by(levels.size, at => stop_at(at, at % shutdown_count)))[0]
}

test "pairs are binned by the nearest whole speed" {
  speeds: List<(Speed, Speed)> = [(8, 8), (5.4, 5.6), (5.4, 5.59), (6.49, 6.49), (0, 0.2)]
  pairs = speeds.map(((a, b)) => Pair { running: sample(45, a), background: sample(38, b) })
  expect bins(pairs, [stop_at(0, 0)]).map(bin => (bin.speed, bin.pairs.size))
    == [(0, 1), (5, 1), (6, 2), (8, 1)]
}
