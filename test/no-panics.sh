#!/bin/sh
# Releases and runs the smallest program that divides a slice under `must not panic`.
. tests/importers/project.sh
start_project app tool

cat > src/main.stet <<'END'
must not panic

import you/divisor { UnsignedDivisor }

fn main() { Console.print("{UnsignedDivisor<u32>.new(100).quotients([0, 250, 300])}") }
END
stet release
test "$(out/main)" = "[0, 2, 3]"
