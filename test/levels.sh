#!/bin/sh
# Checks README.md's advice on levels, which takes longer trials than a test can run.
set -e
mkdir -p tmp
stet build bench/levels.stet -o tmp/levels
tmp/levels
