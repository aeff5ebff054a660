#!/bin/sh
# Tests the output and exit codes of the built program, $PROGRAM. It runs in an empty folder.
set -eu

# Runs a command, saves what it prints in the files out and err, and checks its exit code.
expect_exit() {
  expected_code=$1
  shift
  code=0
  "$@" > out 2> err || code=$?
  if [ "$code" != "$expected_code" ]; then
    echo "$*: expected exit code $expected_code, but got $code: $(cat err)"
    exit 1
  fi
}

expect_text() {
  grep -qF -- "$2" "$1" || { echo "expected '$2' in $1, but got: $(cat "$1")"; exit 1; }
}

# Ten people exhale 540 liters in half an hour, which is 2,700 ppm of this sealed room.
cat > gym.json <<'END'
{
  "opens": "9:00", "closes": "10:00", "outdoor_ppm": 400, "limit_ppm": 1500,
  "rooms": [{"name": "Cellar", "volume_m3": 200}],
  "classes": [
    {"name": "Spin", "room": "Cellar", "start": "9:00", "minutes": 30, "people": 10, "effort": "hard"}
  ]
}
END
expect_exit 1 "$PROGRAM" simulate gym.json
expect_text out 'Cellar  3100'

expect_exit 2 "$PROGRAM" simulate missing
expect_text err 'no such file or folder'

expect_exit 0 "$PROGRAM" --help
expect_text out usage

expect_exit 0 "$PROGRAM" suggest gym.json
expect_text out 'Limit "Spin" at 09:00 in "Cellar" to 4, down from 10.'

expect_exit 0 "$PROGRAM" suggest gym.json --out plan.json
expect_exit 0 "$PROGRAM" simulate plan.json
expect_text out 'Cellar  1480'
