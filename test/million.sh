#!/bin/sh
# A million made-up words build in seconds, take at most four bits each, and all get their patterns
# back after saving and loading, with and without repeats.
set -e

mkdir -p tmp
stet build bench/main.stet -o tmp/million
report=$(tmp/million 1000000 1)
echo "$report"

figure() { echo "$report" | sed -n "s/^$1: \([0-9]*\).*/\1/p"; }
[ "$(figure 'words')" -eq 1000000 ]
[ "$(figure 'wrong answers')" -eq 0 ]
[ "$(figure 'tables that repeats changed')" -eq 0 ]
[ "$(figure 'bytes')" -le 500000 ]
[ "$(figure 'distinct build')" -lt 10000000 ]
[ "$(figure 'merged build')" -lt 10000000 ]
