#!/bin/sh
# Runs the built program, $PROGRAM, on the logs in example/.
set -eu

example=$(dirname "$0")/../example

assess() {
  "$PROGRAM" --turbines T1,T2,T3 --events "$example/events.csv" --wind "$example/wind.csv" \
    --rain "$example/rain.csv" "$@"
}

assess --sound "$example/sound.csv" > report.txt
diff "$example/report.txt" report.txt

# The order of a log's rows makes no difference.
{ head -n 1 "$example/sound.csv"; tail -n +2 "$example/sound.csv" | sort -r; } > backward.csv
assess --sound backward.csv > report.txt
diff "$example/report.txt" report.txt

# A report that couldn't be written isn't a success.
if [ -w /dev/full ]; then
  code=0
  assess --sound backward.csv > /dev/full 2> errors.txt || code=$?
  [ "$code" = 3 ] || { echo "expected exit code 3, but got $code: $(cat errors.txt)"; exit 1; }
fi
