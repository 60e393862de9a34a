#!/bin/sh
# Tests what the built program, $PROGRAM, does when a run doesn't fit in memory.
set -eu

expect_not_to_fit() {
  code=0
  "$@" > out 2> err || code=$?
  [ "$code" = 102 ] || { echo "$*: expected exit code 102, but got $code: $(cat err)"; exit 1; }
}

# No machine has room for this many writers.
expect_not_to_fit "$PROGRAM" --writers 72057594037927936

# A guest of 8 GiB takes about 300 MB to simulate, though no one of its tables is that large.
expect_not_to_fit env STET_MEMORY=200M "$PROGRAM" --pages 2097152

# Grows a run by an option that takes memory, from far below a limit to far above it. At every size,
# it has to give the report that it gives with no limit, or exit with 102 and give none.
#
# Takes the largest size, and then the options, of which the last one gets the size.
expect_limit_to_hold() {
  largest=$1
  shift
  codes=
  size=1024
  while [ "$size" -le "$largest" ]; do
    code=0
    STET_MEMORY=64M "$PROGRAM" "$@" "$size" > out 2> err || code=$?
    case $code in
      0) "$PROGRAM" "$@" "$size" > expected ;;
      102) : > expected ;;
      *) echo "$* $size: exit code $code: $(cat err)"; exit 1 ;;
    esac

    cmp -s expected out || { echo "$* $size: the limit changed the report"; exit 1; }
    codes="$codes $code"
    size=$((size * 4))
  done

  case $codes in
    " 0 0 "*" 102") ;;
    *) echo "$*: small runs should fit and the largest shouldn't, but got:$codes"; exit 1 ;;
  esac
}

expect_limit_to_hold 1048576 --pages
expect_limit_to_hold 4194304 --working-set
expect_limit_to_hold 262144 --working-set 1 --writers

# This plan never clears a bit, so it takes every round that it's allowed.
expect_limit_to_hold 4194304 --plan read,copy --pages 1 --writers 0 --pause-at 0 --max-rounds
