// Checks that the sum, the summaries, saving and loading are right and quick on ten million cells,
// and prints their times. test/optimized.sh runs it.

import random
import ../../cells { Cell, StringHandle, Value }
import ../../tests/calls { Summary }
import ../../tests/plain { plain_sum, plain_summary }
import ../checks { check }

const size = 10_000_000

// The best of a few runs is taken, since the machine may be busy.
fn time<T: Equal, E>(name: Str, expected: T, call: fn() -> T fails E) fails E {
  var best = 1h
  for _ in 0..5 {
    start = Clock.monotonic()
    answer = call()
    best = min(best, Clock.monotonic() - start)
    check(answer == expected, () => "the answer to {name}")
  }

  Console.print("{name}: {best}")
  check(best < 1s, () => "{name} took {best}")
}

// Times every call that takes a range, and `load`.
fn time_every_call(name: Str, range: List<Cell>, expected: fn(Summary) -> Value) {
  for summary in Summary.all {
    time("{summary.label} of {name}", Cell.pack(expected(summary)), () => summary.apply(range))
  }

  bytes = range.flat_map(cell => cell.bits.le_bytes())
  check(bytes.size == 80_000_000, () => "{name} have {bytes.size} bytes")
  time("saving {name}", bytes, () => cells.save(range))
  time("loading {name}", range, () => cells.load(bytes))
}

// The kinds come in random order, so that no branch on them could be predicted.
fn mixed_values(percent_blank: Int) -> List<Value> {
  var rng = random.new(1)
  List.filled_by(size, _ => {
    if rng.below(100) < percent_blank { return Value.blank }
    match rng.below(10) {
      0..=3 => Value.number((rng.float() - 0.5) * 1000.0)
      4..=7 => Value.integer(rng.below(1001) - 400)  // So MAX is an integer, and MIN is a number.
      8 => Value.boolean(rng.below(2) == 0)
      else => Value.string(StringHandle(rng.below(1 << 32)))
    }
  })
}

fn check_mixed_cells() {
  values = mixed_values(percent_blank: 0)
  var range = values.map(value => Cell.pack(value))
  time("SUM of mixed cells", Cell.pack(plain_sum(values)), () => cells.sum(range))

  error = Cell.from_error(:not_available)
  range[size - 1] = error
  time("SUM of mixed cells that end in an error", error, () => cells.sum(range))
}

fn check_mixed_cells_with_gaps() {
  values = mixed_values(percent_blank: 20)
  range = values.map(value => Cell.pack(value))
  time_every_call("mixed cells with gaps", range, summary => plain_summary(summary, values))
}

// Every value here is a new maximum.
fn check_odd_positions() {
  range = List.filled_by(size, i => if i % 2 == 0 { Cell.blank() } else { Cell.from_integer(i) })
  time_every_call("odd positions", range, summary => match summary {
    :sum => :integer(25_000_000_000_000)
    :count | :counta => :integer(5_000_000)
    :minimum => :integer(1)
    :maximum => :integer(9_999_999)
    :average => :number(5_000_000.0)
  })
}

fn check_widest_integers() {
  range = List.filled(size, Cell.from_integer(cells.max_integer))
  total = Cell.from_number(F64(i128(cells.max_integer) * size))
  time("SUM of the widest integers", total, () => cells.sum(range))
}

fn main() {
  check_mixed_cells()
  check_mixed_cells_with_gaps()
  check_odd_positions()
  check_widest_integers()
}
