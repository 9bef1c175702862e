#!/bin/sh
# Adds the package to another project, as README.md says to, and checks that it can be shipped there.
. tests/importers/project.sh
start_project app tool

cat > src/main.stet <<'END'
import you/divisor { SignedDivisor }

fn main() { Console.print("{SignedDivisor<i128>.new(7).quotient(-50)}") }
END
stet release
test "$(out/main)" = -7

# README.md's example has a generic function that only a test calls. It's tried as it stands, then
# under `must not panic`, and then with that function in the tests' file.
awk '/^## Generic code/ { is_inside = 1 } is_inside && /^```$/ { exit } is_code { print }
  is_inside && /^```stet$/ { is_code = 1 }' "$package/README.md" > "$scratch/example"
cp "$scratch/example" src/main.stet
stet release
test "$(out/main)" = released

{ echo "must not panic"; sed 's/^fn slots/inline &/' "$scratch/example"; } > src/main.stet
stet release

grep '^fn main' "$scratch/example" > src/main.stet
grep -v -e '^fn main' -e '^pub fn' -e '^//' "$scratch/example" > src/main.tests
stet release

# A library's generic function needs the claim and the call that README.md asks for.
start_project slots package

cat > slots.stet <<'END'
pub module

import you/divisor { Unsigned, UnsignedDivisor, ZeroDivisor }

pub fn slots_of<T: Unsigned>(keys: [T], count: T) -> List<T> fails ZeroDivisor {
  claim terminates

  UnsignedDivisor<T>.new(count).remainders(keys)
}
END

cat > proved.stet <<'END'
import ./slots

pub fn use_u32(keys: [u32], count: u32) { _ = slots.slots_of(keys, count) }
END
stet release
