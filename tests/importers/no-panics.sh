#!/bin/sh
# Takes some types, such as `u8 i128`. For each, it releases a program that makes every call under
# `must not panic` in another project, and runs it. `generic` makes the calls from generic functions.
: "${1:?give at least one type}"
. tests/importers/project.sh
start_project app tool

release_with() {
  echo "releasing tests/importers/$1_no_panics.stet for $2"
  { echo "must not panic"; program_for "$1_no_panics" "$2"; } > src/main.stet
  rm -rf proofs
  stet release
}

# Runs the program, and compares its rows with standard input, where each follows the number of ways
# of calling that gave it.
expect_rows() {
  out/main "$@" > printed < /dev/null
  uniq -c printed | sed 's/^ *//' > counted
  diff - counted
}

try_unsigned() {
  release_with unsigned "$1"
  expect_rows floor 100 0 150 200 <<'END'
4 quotients 0 1 2
3 remainders 0 50 0
3 shortfalls 0 50 0
3 divisibility true false true
4 multiples 0 100 200
END
  expect_rows ceiling 100 0 150 200 <<'END'
4 quotients 0 2 2
3 remainders 0 50 0
3 shortfalls 0 50 0
3 divisibility true false true
4 multiples 0 200 200
END
}

# A snap of bytes that's refused in place leaves them as they were.
expect_refusal() {
  values="255$(printf ' 0%.0s' $(seq 776))"
  out/main ceiling 2 $values > printed
  test "$(tail -n 1 printed)" = "the multiple at index 0 doesn't fit in its type: $values"
}

try_signed() {
  release_with signed "$1"
  expect_rows floor 60 -61 59 90 120 <<'END'
4 quotients -2 0 1 2
3 remainders 59 59 30 0
3 divisibility false false false true
4 multiples -120 0 60 120
END
}

try_generic() {
  release_with generic "an unknown type"
  test "$(out/main)" = "$(printf '[0, 3, 4]\n[-2, 0, 1, 2]')"
}

for type in "$@"; do
  case $type in
    generic) try_generic ;;
    u8) try_unsigned u8; expect_refusal ;;
    [uU]*) try_unsigned "$type" ;;
    *) try_signed "$type" ;;
  esac
done
