// Checks arithmetic and the folding of NaNs on ten million cells. Nothing here is timed.

import random
import ../cells { Cell }
import ./checks { bits_of, check, check_cell }

const size = 10_000_000

fn check_five_operations() {
  column = List.filled_by(size, i => Cell.from_integer(i))
  two = Cell.from_integer(2)
  half = Cell.from_number(0.5)
  answers = column.map(cell => cell.multiply(two).add(half).subtract(cell).divide(half).negate())

  // Cell i became -(2i + 1), and the first n odd numbers add up to n squared.
  check_cell(cells.sum(answers), Cell.from_number(-1e14), () => "SUM of the answers")
}

// A real processor keeps a NaN's sign and payload, so the folding is checked on one too.
fn check_nans_fold() {
  var rng = random.new(2)
  for _ in 0..size {
    sign = u64(rng.below(2)) << 63
    payload = u64(1 + rng.below((1 << 52) - 1))
    bits = sign | 0x7ff0_0000_0000_0000 | payload
    cell = Cell.from_number(F64.from_bits(bits))
    check(cell.bits == 0x7ff8_0000_0000_0000, () => {
      "the NaN {bits.hex(16)} was stored as {bits_of(cell)}"
    })
  }
}

fn main() {
  check_five_operations()
  check_nans_fold()
}
