#!/bin/sh
# Checks that no 128-bit slice call is much slower by a power of two than by 60. It compares times,
# so run it on a quiet machine, from the project's top.
set -e
mkdir -p tmp
stet build bench/powers.stet -o tmp/powers
tmp/powers
