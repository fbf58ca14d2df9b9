// Runs ten million cells through a built program, checks the answers, and prints the times.
// test/optimized.sh runs it.

import random
import ../../cells { Cell, StringHandle, Value }
import ../../tests/calls { Summary }
import ../../tests/plain { plain_summary }

const size = 10_000_000

fn check(is_right: Bool, what: Str) {
  if is_right { return }
  Console.print("wrong: {what}")  // An optimized build leaves the values out of a panic's message.
  panic("a check failed")
}

// The best of a few runs is taken, since the machine may be busy.
fn time_and_check<T>(name: Str, work: fn() -> T, check_answer: fn(T)) {
  var best = 1h
  for _ in 0..5 {
    start = Clock.monotonic()
    answer = work()
    best = min(best, Clock.monotonic() - start)
    check_answer(answer)
  }

  Console.print("{name}: {best}")
  check(best < 1s, "{name} took {best}")
}

fn time(name: Str, expected: Cell, work: fn() -> Cell) {
  time_and_check(name, work, total => {
    check(total == expected, "{name} came to {total}, and not {expected}")
  })
}

fn time_sum(name: Str, range: [Cell], expected: Cell) {
  time(name, expected, () => cells.sum(range))
}

fn time_summaries(name: Str, range: [Cell], expected: fn(Summary) -> Value) {
  for summary in Summary.all {
    time("{summary.label} of {name}", Cell.pack(expected(summary)), () => summary.apply(range))
  }
}

// Returns the range as it was loaded again.
fn time_saving(name: Str, range: [Cell]) -> List<Cell> {
  saved = range.flat_map(cell => cell.bits.le_bytes())
  time_and_check(
    "saving {name}",
    () => cells.save(range),
    bytes => {
      check(bytes.size == 80_000_000 and bytes == saved, "the bytes of {name}")
    },
  )

  time_and_check(
    "loading {name}",
    () => cells.load(saved) catch problem { panic("{problem}") },
    loaded => {
      check(loaded == range, "{name} didn't load as they were saved")
    },
  )

  cells.load(saved)
}

// The kinds come in random order, so that no branch on them could be predicted.
fn sum_mixed_cells() {
  var rng = random.new(1), range = List<Cell>(), numbers = 0.0, integers = 0
  for _ in 0..size {
    match rng.below(10) {
      0..=3 => {
        number = (rng.float() - 0.5) * 1000.0
        numbers += number
        range.push(Cell.from_number(number))
      }
      4..=7 => {
        integer = rng.below(2001) - 1000
        integers += integer
        range.push(Cell.from_integer(integer))
      }
      8 => range.push(Cell.from_boolean(rng.below(2) == 0))
      else => range.push(Cell.from_string(StringHandle(rng.below(1 << 32))))
    }
  }

  time_sum("mixed cells", range, Cell.from_number(numbers + F64(integers)))

  range[size - 1] = Cell.from_error(:not_available)
  time_sum("mixed cells that end in an error", range, Cell.from_error(:not_available))
}

// A fifth of the cells are blank, and the kinds come in random order.
fn summarize_mixed_cells() {
  var rng = random.new(3)
  values = List.filled_by(size, _ => match rng.below(10) {
    0..=2 => Value.number((rng.float() - 0.5) * 1000.0)
    3..=5 => Value.integer(rng.below(1001) - 400)
    6 => Value.boolean(rng.below(2) == 0)
    7 => Value.string(StringHandle(rng.below(1 << 32)))
    else => Value.blank
  })

  loaded = time_saving("mixed cells with gaps", values.map(value => Cell.pack(value)))
  time_summaries("mixed cells with gaps", loaded, summary => plain_summary(summary, values))
}

// Every value here is a new maximum.
fn summarize_odd_positions() {
  range = List.filled_by(size, i => if i % 2 == 0 { Cell.blank() } else { Cell.from_integer(i) })
  loaded = time_saving("odd positions", range)
  time_summaries("odd positions", loaded, summary => match summary {
    :sum => :integer(25_000_000_000_000)
    :count | :counta => :integer(5_000_000)
    :minimum => :integer(1)
    :maximum => :integer(9_999_999)
    :average => :number(5_000_000.0)
  })
}

fn sum_widest_integers() {
  range = List.filled(size, Cell.from_integer(cells.max_integer))
  time_sum("the widest integers", range, Cell.from_number(F64(i128(cells.max_integer) * size)))
}

fn calculate_column() {
  column = List.filled_by(size, i => Cell.from_integer(i))
  two = Cell.from_integer(2)
  half = Cell.from_number(0.5)

  start = Clock.monotonic()
  answers = column.map(cell => cell.multiply(two).add(half).subtract(cell).divide(half).negate())
  Console.print("five operations on each cell: {Clock.monotonic() - start}")

  // Cell i became -(2i + 1), and the first n odd numbers add up to n squared.
  check(cells.sum(answers) == Cell.from_number(-1e14), "the column's total")
}

// A real processor keeps a NaN's sign and payload, so the folding is checked on one too.
fn fold_nans() {
  var rng = random.new(2)
  for _ in 0..size {
    sign = u64(rng.below(2)) << 63
    payload = u64(1 + rng.below((1 << 52) - 1))
    cell = Cell.from_number(F64.from_bits(sign | 0x7ff0_0000_0000_0000 | payload))
    check(cell.bits == 0x7ff8_0000_0000_0000, "a NaN wasn't folded")
  }
}

fn main() {
  sum_mixed_cells()
  summarize_mixed_cells()
  summarize_odd_positions()
  sum_widest_integers()
  calculate_column()
  fold_nans()
}
