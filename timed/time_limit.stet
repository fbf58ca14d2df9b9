// Holds a call on a long range to a time limit that's tight, but that a busy machine doesn't break.
//
// Other programs can take the processor away, so only this thread's own time on it is counted. They
// can also slow its core and its memory, by half or more. So the call takes turns with a yardstick,
// a fixed loop over the same range that slows down with it, and its limit is in yardsticks.

import unix
import ../cells { Cell }
import ../test/checks { check }

const runs = 11

// Fails if any answer is wrong, if most runs are over the limit, or if none is under a second.
pub fn check_call<T: Equal, E>(
  name: Str,
  range: [Cell],
  max_yardsticks: F64,
  expected: T,
  call: fn() -> T fails E,
) fails E {
  var best = 1h, ratios = List<F64>()
  for run in 0..runs {
    yardstick = time_yardstick(range, seed: u64(run))
    start = processor_time()
    answer = call()
    time = processor_time() - start
    check(answer == expected, () => "the answer to {name}")
    best = min(best, time)
    ratios.push(time.float_seconds() / yardstick.float_seconds())
  }

  median = ratios.sorted_by(ratio => ratio)[runs / 2]
  Console.print("{name}: {best} at best, and usually {median.to_fixed(2)} yardsticks")
  check(median <= max_yardsticks, () => "{name} may only take {max_yardsticks} yardsticks")
  check(best < 1s, () => "{name} took {best}")
}

// This calls nothing in the package, so that no change there can slow it. Each step needs the one
// before, so it can't become vector code. If you edit it, measure the limits again.
fn time_yardstick(range: [Cell], seed: u64) -> Duration {
  start = processor_time()
  var digest = seed
  for cell in range {
    var bits = cell.bits
    bits ^= bits <<% 13
    bits ^= bits >> 7
    bits ^= bits <<% 17
    digest = digest.rotate_left(5) +% bits
  }

  // The seed and this check keep the compiler from dropping the loop, or moving it past the clock.
  check(digest != 0, () => "the yardstick's digest")
  processor_time() - start
}

fn processor_time() -> Duration { 1us * (unix.Process.read_clock(:thread) / 1000) }
