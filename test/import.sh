#!/bin/sh
# Adds the package to another project, as README.md says to, and checks that it can be shipped there.
set -e
package=$PWD
scratch=$(mktemp -d)
trap 'rm -rf "$scratch"' EXIT
cd "$scratch"
stet new app tool empty > /dev/null
cd app
stet add "$package" you/divisor

cat > src/main.stet <<'END'
import you/divisor { SignedDivisor }

fn main() { Console.print("{SignedDivisor<i128>.new(7).quotient(-50)}") }
END
stet release
test "$(out/main)" = -7
