// Checks that the sum, the summaries, saving and loading are right and quick on ten million cells,
// and prints their times. test/optimized.sh runs it.

import random
import ../cells { Cell, StringHandle, Value }
import ../tests/calls { Summary }
import ../tests/plain { plain_sum, plain_summary }
import ../test/checks { check }
import ./time_limit { check_call }

const size = 10_000_000

// The limits are in the yardsticks of time_limit.stet. Beside each is what the call usually takes
// on mixed cells. So a sum fails once it's about five times slower, and AVERAGE before it's twice
// as slow.
table limit_for(summary: Summary) -> F64 {
  :sum                 => 2.75  // 0.55
  :count or :counta    => 5.0   // 0.6 and 0.45
  :minimum or :maximum => 9.0   // 1.9
  :average             => 9.0   // 5.0
}

const saving_limit = 9.0   // 1.1
const loading_limit = 9.0  // 1.5

fn check_every_call(name: Str, range: List<Cell>, answer_to: fn(Summary) -> Value) {
  for summary in Summary.all { check_summary(summary, name, range, answer_to(summary)) }

  bytes = range.flat_map(cell => cell.bits.le_bytes())
  check(bytes.size == 80_000_000, () => "{name} have {bytes.size} bytes")
  check_call("saving {name}", range, saving_limit, bytes, () => cells.save(range))
  check_call("loading {name}", range, loading_limit, range, () => cells.load(bytes))
}

fn check_summary(summary: Summary, name: Str, range: [Cell], expected: Value) {
  label = "{summary.label} of {name}"
  check_call(label, range, limit_for(summary), Cell.pack(expected), () => summary.apply(range))
}

// The kinds come in random order, so that no branch on them could be predicted.
fn mixed_values(percent_blank: Int) -> List<Value> {
  var rng = random.new(1)
  List.filled_by(size, _ => {
    if rng.below(100) < percent_blank { return Value.blank }
    match rng.below(10) {
      0..=3 => Value.number((rng.float() - 0.5) * 1000.0)
      4..=7 => Value.integer(rng.below(1001) - 400)  // So MAX is an integer, and MIN is a number.
      8 => Value.boolean(rng.below(2) == 0)
      else => Value.string(StringHandle(rng.below(1 << 32)))
    }
  })
}

fn check_mixed_cells() {
  values = mixed_values(percent_blank: 0)
  var range = values.map(value => Cell.pack(value))
  check_summary(:sum, "mixed cells", range, plain_sum(values))

  range[size - 1] = Cell.from_error(:not_available)
  check_summary(:sum, "mixed cells that end in an error", range, :error(:not_available))
}

fn check_mixed_cells_with_gaps() {
  values = mixed_values(percent_blank: 20)
  range = values.map(value => Cell.pack(value))
  check_every_call("mixed cells with gaps", range, summary => plain_summary(summary, values))
}

// Every value here is a new maximum.
fn check_odd_positions() {
  range = List.filled_by(size, i => if i % 2 == 0 { Cell.blank() } else { Cell.from_integer(i) })
  check_every_call("odd positions", range, summary => match summary {
    :sum => :integer(25_000_000_000_000)
    :count | :counta => :integer(5_000_000)
    :minimum => :integer(1)
    :maximum => :integer(9_999_999)
    :average => :number(5_000_000.0)
  })
}

fn check_widest_integers() {
  range = List.filled(size, Cell.from_integer(cells.max_integer))
  check_summary(:sum, "the widest integers", range, :number(F64(i128(cells.max_integer) * size)))
}

fn main() {
  check_mixed_cells()
  check_mixed_cells_with_gaps()
  check_odd_positions()
  check_widest_integers()
}
