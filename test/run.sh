#!/bin/sh
# Runs the built program, $PROGRAM, on the files in examples/.
set -eu
examples=$(dirname "$0")/../examples

# Runs a command, saves what it prints in the file out, and checks its exit code.
expect_exit() {
  expected_code=$1
  shift
  code=0
  "$@" > out 2>&1 || code=$?
  if [ "$code" != "$expected_code" ]; then
    echo "$*: expected exit code $expected_code, but got $code: $(cat out)"
    exit 1
  fi
}

expect_text() {
  grep -qF -- "$1" out || { echo "expected '$1', but got: $(cat out)"; exit 1; }
}

expect_exit 0 "$PROGRAM" "$examples/car.json" "$examples/release.json"
expect_text 'Ready to drive. Every group is up to date.'

expect_exit 2 "$PROGRAM" "$examples/car.json" missing
expect_text 'no such file or folder'

echo '[]' > none.json
expect_exit 1 "$PROGRAM" "$examples/car.json" "$examples/release.json" \
  --faults "$examples/faults.json" --faults none.json
expect_text 'Still to be updated: driving.'

# A real SIGTERM, half a second into an update that would take five.
expect_exit 1 timeout --preserve-status 0.5 \
  "$PROGRAM" "$examples/car.json" "$examples/release.json" --speed 100
expect_text 'going back, because the update was interrupted'
expect_text 'Ready to drive.'

# Three short stops carry the whole update, in a file that's replaced each time.
cp "$examples/car.json" car.json
for code_of_stop in 1 1 0; do
  expect_exit "$code_of_stop" "$PROGRAM" car.json "$examples/release.json" --parked 300 --save car.json
done

# A real disk's folders and links. A refusal is all that's printed.
cp "$examples/release.json" release.json
mkdir folder
ln release.json twin
ln -s release.json to-release
ln -s missing/car.json to-missing
for refused in folder missing/ missing/car.json car.json/next to-missing twin to-release; do
  expect_exit 2 "$PROGRAM" car.json release.json --save "$refused"
  expect_text "carupdate: --save: $refused "
  [ "$(wc -l < out)" -eq 1 ] || { echo "$refused: expected one line, but got: $(cat out)"; exit 1; }
done

ln -s folder/next.json to-next
expect_exit 0 "$PROGRAM" car.json release.json --save to-next
cmp car.json folder/next.json

mkfifo pipe
expect_exit 4 "$PROGRAM" car.json release.json --save pipe
expect_text 'Ready to drive. Every group is up to date.'
