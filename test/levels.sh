#!/bin/sh
# Checks README.md's advice on levels, which takes longer trials than a test can run. The smallest
# step makes the most ties, so that case also runs on one core, and without AVX-512.
set -e
mkdir -p tmp
stet build tests/programs/levels.stet -o tmp/levels
tmp/levels
STET_CORES=1 tmp/levels --smallest-step-only

stet build tests/programs/levels.stet --no-avx512 -o tmp/levels
tmp/levels --smallest-step-only
STET_CORES=1 tmp/levels --smallest-step-only
