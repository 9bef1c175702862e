#!/bin/sh
# Tries every pair of 16-bit values, and every 32-bit dividend of two divisors. That takes about ten
# minutes on four cores.
# Run it from the project's top.
set -e
mkdir -p tmp
stet build tests/sweep/main.stet -o tmp/sweep-all
tmp/sweep-all all
