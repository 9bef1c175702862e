#!/bin/sh
# Checks the optimized code on real vector instructions.
set -e
mkdir -p tmp
stet build tests/sweep/main.stet -o tmp/sweep
tmp/sweep
