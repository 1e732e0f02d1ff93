#!/bin/sh
# A million made-up words build in seconds, take at most four bits each, and all get their patterns
# back after saving and loading, with and without repeats. Each check bit adds at most four thirds
# of a bit, and about halves the unknown words that get through.
set -e

mkdir -p tmp
stet build bench/main.stet -o tmp/million

figure() { echo "$report" | sed -n "s/^$1: \([0-9]*\).*/\1/p"; }

for options in 0 1 8 16 "0 ignore-capitals" "8 ignore-capitals"; do
  bits=${options%% *}
  report=$(tmp/million 1000000 1 $options)
  echo "$report"

  [ "$(figure 'words')" -eq 1000000 ]
  [ "$(figure 'wrong answers')" -eq 0 ]
  [ "$(figure 'tables that repeats changed')" -eq 0 ]
  [ "$(figure 'bytes')" -le $((500000 + 1000000 * bits / 6)) ]
  [ "$(figure 'unknown words let through')" -le $(((1100000 >> bits) + 20)) ]
  [ "$(figure 'distinct build')" -lt 10000000 ]
  [ "$(figure 'merged build')" -lt 10000000 ]
done
