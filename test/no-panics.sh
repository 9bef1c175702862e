#!/bin/sh
# Releases a program that says `must not panic` in another project, and runs it.
set -e
package=$PWD
scratch=$(mktemp -d)
trap 'rm -rf "$scratch"' EXIT
cd "$scratch"
stet new app tool empty > /dev/null
cd app
stet add "$package" you/divisor

cat > src/main.stet <<'END'
must not panic

import you/divisor { UnsignedDivisor }

fn main() { Console.print("{UnsignedDivisor<u32>.new(100).quotients([0, 250, 300])}") }
END
stet release
test "$(out/main)" = "[0, 2, 3]"
