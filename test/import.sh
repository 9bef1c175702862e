#!/bin/sh
# Adds the package to another project, as README.md says to, and checks that it can be shipped there.
# It tries the 128-bit types, whose proofs are the hardest, and with the argument `all` the rest too.
set -e
package=$PWD
scratch=$(mktemp -d)
trap 'rm -rf "$scratch"' EXIT
cd "$scratch"
stet new app tool empty > /dev/null
cd app
stet add "$package" you/divisor

cat > src/main.stet <<'END'
import you/divisor { SignedDivisor }

fn main() { Console.print("{SignedDivisor<i128>.new(7).quotient(-50)}") }
END
stet release
test "$(out/main)" = -7

# An importer proves the package's claims again, for just the types that it uses and without
# proofs/found/. So a proof that passes here at home can still stop its release.
prove_with() {
  echo "proving tests/importers/$1.stet for $2"
  {
    if [ "$2" = U128 ]; then echo "import u128 { U128 }"; fi
    sed -e "s|^import divisor|import you/divisor|" -e "/^type Value = /d" \
      "$package/tests/importers/$1.stet"
    echo "type Value = $2"
  } > src/main.stet
  rm -rf proofs
  stet prove --thorough
}

prove_with unsigned U128
prove_with signed i128
if [ "$1" = all ]; then
  for type in u8 u16 u32 u64; do prove_with unsigned $type; done
  for type in i8 i16 i32 Int; do prove_with signed $type; done
fi

# A library's generic function needs the claim and the call that README.md asks for.
cd "$scratch"
stet new slots package empty > /dev/null
cd slots
stet add "$package" you/divisor

cat > slots.stet <<'END'
pub module

import you/divisor { Unsigned, UnsignedDivisor, ZeroDivisor }

pub fn slots_of<T: Unsigned>(keys: [T], count: T) -> List<T> fails ZeroDivisor {
  claim terminates

  UnsignedDivisor<T>.new(count).remainders(keys)
}
END

cat > proved.stet <<'END'
import ./slots

pub fn use_u32(keys: [u32], count: u32) { _ = slots.slots_of(keys, count) }
END
stet release
