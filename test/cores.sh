#!/bin/sh
# The tables are the same, byte for byte, however many cores build them. The sizes give two batches,
# eight batches, and lanes. The benchmark fails if an answer is wrong or repeats change a table.
set -e

mkdir -p tmp
stet build bench/main.stet -o tmp/cores

digest_on() {
  report=$(STET_CORES=$1 tmp/cores "$words" 3 $options) || exit 1
  echo "$report" | grep '^digest of the tables: '
}

for words in 20000 150000 400000; do
  for options in 0 11 "11 ignore-capitals"; do
    expected=$(digest_on 1)
    for cores in 2 3 4 8; do
      found=$(digest_on $cores)
      echo "$words words, options $options, $cores cores, $found"
      [ "$found" = "$expected" ]
    done
  done
done
