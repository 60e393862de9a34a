#!/bin/sh
# Tests the output and exit codes of the built program, $PROGRAM. It runs in an empty folder.
set -eu

# Runs a command, saves what it prints in the files out and err, and checks its exit code.
expect_exit() {
  expected_code=$1
  shift
  code=0
  "$@" > out 2> err || code=$?
  if [ "$code" != "$expected_code" ]; then
    echo "$*: expected exit code $expected_code, but got $code: $(cat err)"
    exit 1
  fi
}

expect_text() {
  grep -qF -- "$2" "$1" || { echo "expected '$2' in $1, but got: $(cat "$1")"; exit 1; }
}

expect_exit 0 "$PROGRAM"
expect_text out 'round 1: 1,024 pages'
expect_text out 'none escaped, and the destination equals the guest'

expect_exit 1 "$PROGRAM" --plan harvest,copy,protect1+protect2
expect_text out 'first escape: write 42 to page 46 '

expect_exit 2 "$PROGRAM" --pages 0
expect_text err --pages

expect_exit 0 "$PROGRAM" --help
expect_text out usage
expect_text out '--turns ORDER'
expect_text out --search
expect_text out '--preloaded N'

expect_exit 2 "$PROGRAM" --turns ''
expect_text err --turns

# An order that's nearly as long as Linux lets an argument be.
expect_exit 0 "$PROGRAM" --turns "$(yes ssw | head -n 43000 | tr -d '\n')"
expect_text out 'turn 129000 (round 43000): write'
expect_text out 'ok: 43,000 writes, none escaped'

# Plans of 10,000 steps. The first is safe, and the second only loses a write in round 2.
steps=$(yes ,read,protect2,protect1,copy | head -n 2499 | tr -d '\n')
expect_exit 0 timeout 10 "$PROGRAM" --search --plan "harvest,protect2,protect1,copy$steps"
expect_text out 'safe: no order of turns lets a write escape'

steps=$(yes ,copy | head -n 9998 | tr -d '\n')
expect_exit 1 timeout 10 "$PROGRAM" --search --plan "read,clear+protect1+protect2$steps"
expect_text out 'turn 10003 (round 2): clear+protect1+protect2 -> clean'

# A guest of 4 GiB. The run is long enough that the real scheduler's order would vary.
expect_exit 0 "$PROGRAM" --pages 1048576 --writers 64 --working-set 16384 --pause-at 16384
expect_text out 'round 1: 1,048,576 pages'
mv out first
expect_exit 0 "$PROGRAM" --pages 1048576 --writers 64 --working-set 16384 --pause-at 16384
diff first out

expect_exit 0 "$PROGRAM" --pages 1048576 --preloaded 1000001 --writers 64 --working-set 16384 \
  --pause-at 16384
expect_text out 'preloaded: 1,000,001 pages (4,000,004 KiB)'

# A report that can't be written mustn't look like either verdict.
if [ -e /dev/full ]; then
  for options in '' '--turns sw' --search '--plan harvest,copy --search'; do
    code=0
    "$PROGRAM" $options > /dev/full 2> err || code=$?
    [ "$code" = 3 ] || { echo "a lost report ($options): expected 3, but got $code"; exit 1; }
  done
fi
