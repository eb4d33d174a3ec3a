#!/bin/sh
# Checks the optimized code on large inputs, with and without AVX-512. The digests in large.expected
# were made before the package was tuned, by a decoder that tried every pattern.
set -e
mkdir -p tmp
for flag in "" --no-avx512; do
  stet build tests/programs/large.stet $flag -o tmp/large
  tmp/large | diff test/large.expected -
done
