#!/bin/sh
# Checks that long trials have the right rates, and the same counts on one core and on all, with and
# without AVX-512. trials.expected was printed by this package, and shows if a seed's counts change.
set -e
mkdir -p tmp
for flag in "" --no-avx512; do
  stet build tests/programs/trials.stet $flag -o tmp/trials
  tmp/trials | diff test/trials.expected -
  STET_CORES=1 tmp/trials | diff test/trials.expected -
done
