// Runs edge values down columns in a built program, since only that runs real vector code, and
// compares every answer with the plain version's. test/optimized.sh builds and runs it.
//
// After an edit, see that the loops are still vector code:
// `stet asm fill_column test/edge_columns.stet`.

import random
import ../cells { Cell, Integer, Value, max_integer }
import ../tests/calls { Operator, Summary, fill_column }
import ../tests/plain { edge_bits, edge_values, plain_answer, plain_summary }
import ./checks { bits_of, check, check_cell }

// No vector holds more cells than this.
const widest_vector = 8

type Pair = (Value, Value)

fn check_columns(pairs: [Pair]) {
  left = pairs.map(pair => Cell.pack(pair.0))
  right = pairs.map(pair => Cell.pack(pair.1))
  var out = List.filled(pairs.size, Cell.from_string(0))
  for operator in Operator.all {
    fill_column(edit out, operator, left, right)
    for row, (a, b) in pairs {
      check_cell(out[row], Cell.pack(plain_answer(operator, a, b)), () => {
        "{operator.name} of {bits_of(left[row])} and {bits_of(right[row])} in row {row}"
      })
    }
  }
}

// Gives each pair to every lane, and to the scalar code that finishes a column.
fn check_arithmetic(pairs: [Pair]) {
  filler: Pair = (:integer(1), :number(2.0))
  for shift in 0..widest_vector {
    check_columns(List.filled(shift, filler) + pairs + List.filled(widest_vector, filler))
  }

  for pair in pairs { check_columns([pair]) }
}

fn edge_pairs() -> List<Pair> {
  var pairs = List<Pair>()
  for left in edge_values() {
    for right in edge_values() { pairs.push((left, right)) }
  }

  pairs
}

// Integers whose sum, difference or product is close to where the range ends, where doubles stop
// being exact, or where 64 bits would wrap.
fn pairs_near_the_ends() -> List<Pair> {
  var rng = random.new(1), pairs = List<Pair>()
  for width in 1..=50 {
    lowest = 1 << (width - 1)
    for a in [lowest, lowest + rng.below(lowest), 2 * lowest - 1] {
      for near in [max_integer - a, max_integer / a, (1 << 53) / a, Int.max_value() / a] {
        for step in -1..=2 {
          b = min(near, max_integer - 2) + step
          for (x, y) in [(a, b), (a, -b), (-a, b), (-a, -b)] {
            pairs.push((:integer(Integer(x)), :integer(Integer(y))))
          }
        }
      }
    }
  }

  pairs
}

fn fill_from_doubles(edit out: [Cell], patterns: [u64]) {
  for row in 0..out.size { out[row] = Cell.from_number(F64.from_bits(patterns[row])) }
}

// Reads a column of raw doubles, as from a file, where a NaN may have any other kind's pattern.
fn check_doubles() {
  for shift in 0..widest_vector {
    column = List.filled(shift, u64(0)) + edge_bits() + List.filled(widest_vector, u64(0))
    var out = List.filled(column.size, Cell.from_string(0))
    fill_from_doubles(edit out, column)
    for row, bits in column {
      is_nan = bits & 0x7fff_ffff_ffff_ffff > 0x7ff0_0000_0000_0000
      check(out[row].bits == if is_nan { 0x7ff8_0000_0000_0000 } else { bits }, () => {
        "the double {bits.hex(16)} was stored as {bits_of(out[row])}"
      })
    }
  }
}

// Loads each pattern in every lane, from bytes that start at every alignment, and saves it again.
fn check_loading() {
  for shift in 0..widest_vector {
    column = List.filled(shift, u64(0)) + edge_bits() + List.filled(widest_vector, u64(0))
    expected = column.map(bits => Cell.pack(plain.plain_from_bits(bits)))
    for header_size in 0..8 {
      file = List.filled(header_size, u8(0xff)) + column.flat_map(bits => bits.le_bytes())
      loaded = cells.load(file[header_size..])
      for row, bits in column {
        check_cell(loaded[row], expected[row], () => "loading {bits.hex(16)}")
      }

      check(cells.save(loaded) == expected.flat_map(cell => cell.bits.le_bytes()), () => {
        "{loaded.size} cells were saved as the wrong bytes"
      })
    }
  }
}

fn check_summary(summary: Summary, values: [Value]) {
  answer = summary.apply(values.map(value => Cell.pack(value)))
  expected = Cell.pack(plain_summary(summary, values))
  check_cell(answer, expected, () => "{summary.label} of {values.size} cells")
}

// Each of the first three columns is summed by a different loop. The rest are those with gaps.
fn sample_columns(size: Size) -> List<List<Value>> {
  prices = List.filled_by(size, row => Value.number(0.1 * F64(row + 1)))
  widest = List.filled_by(size, row => Value.integer(Integer(max_integer - row)))
  mixed = List.filled_by(size, row => [Value.string(1), prices[row], widest[row]][row % 3])
  full: List<List<Value>> = [prices, widest, mixed]
  with_gaps = full.map(column => List.filled_by(size, row => [column[row], Value.blank][row % 2]))
  full + with_gaps
}

// Puts each pair of edge values side by side, starting at each of the rows.
fn check_sums(size: Size, rows: [Int]) {
  for column in sample_columns(size) {
    for row in rows {
      var values = copy column
      for (first, second) in edge_pairs() {
        values[row] = first
        values[row + 1] = second
        check_summary(:sum, values)
      }
    }
  }
}

// Puts each edge value in every row of each column.
fn check_summaries(size: Size) {
  for column in sample_columns(size) {
    for row in 0..size {
      var values = copy column
      for edge in edge_values() {
        values[row] = edge
        for summary in Summary.all { check_summary(summary, values) }
      }
    }
  }
}

// Integer cells that add up to `total`.
fn integers_totaling(total: i128) -> List<Cell> {
  widest = Cell.from_integer(if total < 0 { -max_integer } else { max_integer })
  rest = Cell.from_integer(Int(total % max_integer))
  List.filled(Size(total.abs() / max_integer), widest) + [rest]
}

// Sums integers to a total that's midway between two doubles, or one away from that. `sum` and the
// plain version round by the same conversion, so here the answer is made with no rounding at all.
fn check_wide_total(significand: Int, spacing: Int, past_midway: Int) {
  total = i128(significand) * spacing + spacing / 2 + past_midway
  rounds_up = past_midway > 0 or (past_midway == 0 and significand % 2 == 1)
  nearest = F64(significand + Int(rounds_up)) * F64(spacing)
  for sign in [1, -1] {
    answer = cells.sum(integers_totaling(total * sign))
    check_cell(answer, Cell.from_number(nearest * F64(sign)), () => "a total of {total * sign}")
  }
}

// These totals have from 54 to 69 bits.
fn check_wide_totals() {
  for extra_bits in 1..=16 {
    for significand in [1 << 52, (1 << 52) + 1, (1 << 53) - 2, (1 << 53) - 1] {
      for past_midway in -1..=1 { check_wide_total(significand, 1 << extra_bits, past_midway) }
    }
  }
}

fn main() {
  check_doubles()
  check_loading()
  check_arithmetic(edge_pairs())
  check_arithmetic(pairs_near_the_ends())
  for size in 2..=17 { check_sums(size, List.filled_by(size - 1, row => row)) }

  // A block has 4,096 cells, so these pairs are at the ends of one, and on both sides of a join.
  check_sums(4099, [0, 4091, 4094, 4095, 4096, 4097])
  check_wide_totals()
  for size in 1..=5 * widest_vector { check_summaries(size) }
}
