// Sorts timestamps into windows whose length is given on the command line, or else is 60 seconds.

import divisor { SignedDivisor }

const seconds: List<Int> = [-61, -60, -1, 0, 59, 3_600]

fn print_windows(length: Int) {
  window = SignedDivisor<Int>.new(length)

  // `/` would put the second before 0 and the second after it in the same window.
  numbers = window.quotients(seconds, :floor)
  offsets = window.remainders(seconds, :floor)
  starts = window.divisibility(seconds)
  for i, second in seconds {
    place = if starts[i] { "starts" } else { "is {offsets[i]} s into" }
    Console.print("{second} {place} window {numbers[i]}")
  }
}

fn main() -> u8 {
  length = match Env.args() {
    [] => some(60)
    [argument] => argument.to_int()
    else => none
  }

  if length is some(n) and n >= 0 {
    print_windows(n)
    return 0
  }

  Log.line("usage: demo [SECONDS]")
  2
}
