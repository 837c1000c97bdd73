// Lists the pairs as CSV, so that an assessor can trace each one back to the sound log.
import csv
import time
import ./binning
import ./pairing { Pair }
import ./stops { Stop }
import ./surveys { Sample }

const sample_columns = ["line", "start", "end", "level", "speed", "direction"]

pub fn to_csv(pairs: [Pair], all_stops: [Stop]) -> Text {
  var writer = csv.Writer.for_programs(',', line_ending: :lf)
  var header: List<Text> = ["stop", "speed_bin"]
  for side in ["background", "running"] {
    header += sample_columns.map(column => "{side}_{column}")
  }

  writer.write_row(header)
  for pair in pairs {
    place: List<Text> = ["{stops.stop_number(all_stops, pair)}", "{binning.bin_speed(pair)}"]
    writer.write_row(place + cells(pair.background) + cells(pair.running))
  }

  writer.take_text()
}

fn cells(sample: Sample) -> List<Text> {
  [
    "{sample.reading.line}",
    time.Timestamp.of(sample.reading.span.start).text(),
    time.Timestamp.of(sample.reading.span.end).text(),
    sample.reading.value.text(),
    sample.wind.speed.text(),
    if sample.wind.direction is some(degrees) { "{degrees}" } else { "" },
  ]
}
