#!/bin/sh
# Releases programs that say `must not panic` in another project, and runs them. Given some types,
# such as `u8 i128`, it releases one for each that makes every call. Given `generic`, it releases
# one that makes them from generic functions.
set -e
package=$PWD
scratch=$(mktemp -d)
trap 'rm -rf "$scratch"' EXIT
cd "$scratch"
stet new app tool empty > /dev/null
cd app
stet add "$package" you/divisor

release_with() {
  echo "releasing tests/importers/$1_no_panics.stet for $2"
  {
    echo "must not panic"
    sed -e "s|^import divisor|import you/divisor|" -e "s/^type Value = .*/type Value = $2/" \
      "$package/tests/importers/$1_no_panics.stet"
  } > src/main.stet
  rm -rf proofs
  stet release
}

# Runs the program, and compares its rows with standard input, where each follows the number of ways
# of calling that gave it.
expect_rows() {
  out/main "$@" > printed < /dev/null
  uniq -c printed | sed 's/^ *//' > counted
  diff - counted
}

try_unsigned() {
  release_with unsigned "$1"
  expect_rows floor 100 0 150 200 <<'END'
4 quotients 0 1 2
3 remainders 0 50 0
3 shortfalls 0 50 0
3 divisibility true false true
4 multiples 0 100 200
END
  expect_rows ceiling 100 0 150 200 <<'END'
4 quotients 0 2 2
3 remainders 0 50 0
3 shortfalls 0 50 0
3 divisibility true false true
4 multiples 0 200 200
END
}

try_signed() {
  release_with signed "$1"
  expect_rows floor 60 -61 59 90 120 <<'END'
4 quotients -2 0 1 2
3 remainders 59 59 30 0
3 divisibility false false false true
4 multiples -120 0 60 120
END
}

try_generic() {
  release_with generic "an unknown type"
  test "$(out/main)" = "$(printf '[0, 3, 4]\n[-2, 0, 1, 2]')"
}

if [ $# -gt 0 ]; then
  for type in "$@"; do
    case $type in
      generic) try_generic ;;
      U128) try_unsigned u128.U128 ;;
      u*) try_unsigned "$type" ;;
      *) try_signed "$type" ;;
    esac
  done
  exit
fi

cat > src/main.stet <<'END'
must not panic

import you/divisor { UnsignedDivisor }

fn main() { Console.print("{UnsignedDivisor<u32>.new(100).quotients([0, 250, 300])}") }
END
stet release
test "$(out/main)" = "[0, 2, 3]"

# A snap that's refused in place leaves the values as they were.
try_unsigned u8
values="255$(printf ' 0%.0s' $(seq 776))"
out/main ceiling 2 $values > printed
test "$(tail -n 1 printed)" = "the multiple at index 0 doesn't fit in its type: $values"
