// Runs ten million cells through a built program, checks the answers, and prints the times.

import random
import ../cells { Cell, StringHandle }

const size = 10_000_000

fn check(is_right: Bool, what: Str) {
  if not is_right { panic("wrong: {what}") }
}

// The best of a few runs is taken, since the machine may be busy.
fn time_sum(name: Str, range: [Cell], expected: Cell) {
  var best = 1h
  for _ in 0..5 {
    start = Clock.monotonic()
    total = cells.sum(range)
    best = min(best, Clock.monotonic() - start)
    check(total == expected, "{name} came to {total}, and not {expected}")
  }

  Console.print("{name}: {best}")
  check(best < 1s, "{name} took {best}")
}

// The kinds come in random order, so that no branch on them could be predicted.
fn sum_mixed_cells() {
  var rng = random.new(1), range = List<Cell>(), numbers = 0.0, integers = 0
  for _ in 0..size {
    match rng.below(10) {
      0..=3 => {
        number = (rng.float() - 0.5) * 1000.0
        numbers += number
        range.push(Cell.from_number(number))
      }
      4..=7 => {
        integer = rng.below(2001) - 1000
        integers += integer
        range.push(Cell.from_integer(integer))
      }
      8 => range.push(Cell.from_boolean(rng.below(2) == 0))
      else => range.push(Cell.from_string(StringHandle(rng.below(1 << 32))))
    }
  }

  time_sum("mixed cells", range, Cell.from_number(numbers + F64(integers)))

  range[size - 1] = Cell.from_error(:not_available)
  time_sum("mixed cells that end in an error", range, Cell.from_error(:not_available))
}

fn sum_widest_integers() {
  range = List.filled(size, Cell.from_integer(cells.max_integer))
  time_sum("the widest integers", range, Cell.from_number(F64(i128(cells.max_integer) * size)))
}

fn calculate_column() {
  column = List.filled_by(size, i => Cell.from_integer(i))
  two = Cell.from_integer(2)
  half = Cell.from_number(0.5)

  start = Clock.monotonic()
  answers = column.map(cell => cell.multiply(two).add(half).subtract(cell).divide(half).negate())
  Console.print("five operations on each cell: {Clock.monotonic() - start}")

  // Cell i became -(2i + 1), and the first n odd numbers add up to n squared.
  check(cells.sum(answers) == Cell.from_number(-1e14), "the column's total")
}

// A real processor keeps a NaN's sign and payload, so the folding is checked on one too.
fn fold_nans() {
  var rng = random.new(2)
  for _ in 0..size {
    sign = u64(rng.below(2)) << 63
    payload = u64(1 + rng.below((1 << 52) - 1))
    cell = Cell.from_number(F64.from_bits(sign | 0x7ff0_0000_0000_0000 | payload))
    check(cell.bits == 0x7ff8_0000_0000_0000, "a NaN wasn't folded")
  }
}

fn main() {
  sum_mixed_cells()
  sum_widest_integers()
  calculate_column()
  fold_nans()
}
