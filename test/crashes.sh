#!/bin/sh
# Plants rare crashes in a copy of the package, one at a time, and checks that proved.stet's claims
# point to each.
set -e
package=$PWD
scratch=$(mktemp -d)
trap 'rm -rf "$scratch"' EXIT
cd "$scratch"

# Takes a file, a function in it, some text of the line to go before, a condition and the crash.
plant() {
  echo "planting in $2: if $4 { $5 }"
  cp -R "$package"/*.stet "$package/proofs" .
  awk -v name="fn $2(" -v line="$3" -v crash="  if $4 { $5 }" '
    index($0, name) { is_inside = 1 }
    is_inside && index($0, line) { print crash; is_inside = 0 }
    { print }' "$package/$1" > "$1"

  # The 8-bit types are enough, and much quicker.
  sed -E '/^pub fn use_(.16|.32|u64|int|.128)\(/d' "$package/proved.stet" > proved.stet
  case $2 in
    Unsigned*) caller=use_unsigned_without_a_heap ;;
    *) caller=use_signed_without_a_heap ;;
  esac

  if stet prove "$caller" > report 2>&1; then
    echo "the proofs didn't notice"
    exit 1
  fi

  cat report
  grep -Eq "the panic at $1:|The loop at $1:" report
}

panic='panic("planted")'
minus_one='zero<T>().minus(one<T>())'
two='one<T>().plus(one<T>())'
by_two="values.size == 777 and @value == $two and rounding is :ceiling"

plant in_place.stet UnsignedDivisor.snap_each_in_place @limits \
  "$by_two and values[0] == $minus_one" "$panic"
plant in_place.stet UnsignedDivisor.snap_each_in_place @limits \
  "$by_two and values[0] == $minus_one" "loop {}"
plant in_place.stet UnsignedDivisor.quotients_in_place replace_each \
  "$by_two and values[0] == $minus_one" "$panic"
plant in_place.stet SignedDivisor.snap_each_in_place @limits \
  "$by_two and values[0] == least<T>().minus(one<T>())" "$panic"
plant in_place.stet SignedDivisor.quotients_in_place @refuse_overflow \
  "$by_two and values[0] == one<T>()" "$panic"
plant in_place.stet SignedDivisor.quotients_in_place @refuse_overflow \
  "values.size == 777 and @is_minus_one() and values[0] == least<T>()" "loop {}"

# What a buffer held before the call shouldn't matter either.
plant snapped_slices.stet UnsignedDivisor.snap_each_into @limits \
  "$by_two and out[0] == $minus_one" "$panic"
