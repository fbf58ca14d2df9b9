// Times an engine that makes a sheet of 30 columns, and recalculates 30 formula columns from it.
// It calls the package as any engine would: a cell at a time, from plain loops on one thread.
//
//     stet build bench/sheet.stet -o tmp/sheet && tmp/sheet [ROWS RECALCULATIONS [PERCENT_BLANK]]
//
// A digest of the answers goes to standard output, and the times go to standard error.

import random
import ../cells { Cell, ErrorCode, StringHandle }
import ../tests/calls { Operator, fill_column }

const input_count = 30
const formula_count = 30

// `left` and `right` are positions of input columns. Negating ignores `right`.
type Formula { operator: Operator, left: Int, right: Int }

type Sheet {
  inputs: List<List<Cell>>,
  outputs: List<List<Cell>>,
  subtotal_ends: List<Size>,  // The row after the last one in each subtotal.
}

type Times {
  formulas: Duration = 0s,
  totals: Duration = 0s,
  subtotals: Duration = 0s,
  reading: Duration = 0s,
}

fn price(edit rng: random.Rng) -> Cell { Cell.from_number(F64(1 + rng.below(100_000)) / 100.0) }
fn quantity(edit rng: random.Rng) -> Cell { Cell.from_integer(rng.below(1000)) }

fn mixed(edit rng: random.Rng, has_errors: Bool) -> Cell {
  if has_errors and rng.below(1000) == 0 {
    return Cell.from_error(ErrorCode.all[rng.below(ErrorCode.all.size)])
  }

  match rng.below(10) {
    0..=3 => price(edit rng)
    4..=7 => quantity(edit rng)
    8 => Cell.from_boolean(rng.below(2) == 0)
    else => Cell.from_string(StringHandle(rng.below(50_000)))
  }
}

// Columns 0 to 9 are prices, 10 to 19 are quantities, and the rest are mixed.
fn Sheet.new(rows: Size) -> Sheet {
  var rng = random.new(1)
  inputs = List.filled_by(input_count, column => List.filled_by(rows, _ => match column {
    0..=9 => price(edit rng)
    10..=19 => quantity(edit rng)
    else => mixed(edit rng, has_errors: column >= 27)
  }))

  var subtotal_ends = List<Size>(), end = 0
  while end < rows {
    end = min(end + 2 + rng.below(99), rows)
    subtotal_ends.push(end)
  }

  outputs = List.filled_by(formula_count, _ => List.filled(rows, Cell.from_number(0.0)))
  Sheet { inputs, outputs, subtotal_ends }
}

fn Sheet.make_gaps(edit self, percent_blank: Size) {
  if percent_blank == 0 { return }

  var rng = random.new(2)
  for edit column in @inputs {
    for edit cell in column {
      if rng.below(100) < percent_blank { cell = Cell.blank() }
    }
  }
}

// Each operator gets three pairs of like columns and three of unlike ones.
fn formula_for(column: Int) -> Formula {
  (left, right) = [(0, 0), (10, 10), (20, 20), (0, 10), (10, 20), (20, 0)][column / 5]
  Formula {
    operator: Operator.all[column % 5],
    left: left + column % 10,
    right: right + (column + 3) % 10,
  }
}

fn mix(digest: u64, bits: u64) -> u64 { (digest.rotate_left(5) ^ bits) *% 0x517c_c1b7_2722_0a95 }

fn subtotal_digest(column: [Cell], ends: [Size]) -> u64 {
  var digest: u64 = 0, start: Size = 0
  for end in ends {
    digest = mix(digest, cells.sum(column[start..end]).bits)
    start = end
  }

  digest
}

fn read_back(column: [Cell]) -> u64 {
  var numbers = 0.0, integers = 0, trues = 0, handles = 0, codes = 0
  for cell in column {
    match cell.kind() {
      :number => numbers += cell.as_number() else panic("it's a number")
      :integer => integers += cell.as_integer() else panic("it's an integer")
      :boolean => trues += Int(cell.as_boolean() else panic("it's a boolean"))
      :string => handles += Int(cell.as_string() else panic("it's a string"))
      :error => codes += 1 + Int(cell.as_error() else panic("it's an error"))
      :blank => {}
    }
  }

  var digest = numbers.bits()
  for total in [integers, trues, handles, codes] { digest = mix(digest, u64.wrap(total)) }
  digest
}

fn Sheet.digest_columns(self, digest_of: fn([Cell]) -> u64) -> u64 {
  var digest: u64 = 0
  for column in @inputs { digest = mix(digest, digest_of(column)) }
  for column in @outputs { digest = mix(digest, digest_of(column)) }
  digest
}

// Returns a digest of all the sums and of every cell.
fn Sheet.recalculate(edit self, edit times: Times) -> u64 {
  var start = Clock.monotonic()
  for column in 0..formula_count {
    formula = formula_for(column)
    fill_column(
      edit @outputs[column],
      formula.operator,
      @inputs[formula.left],
      @inputs[formula.right],
    )
  }

  times.formulas += lap(edit start)
  totals = @digest_columns(column => cells.sum(column).bits)
  times.totals += lap(edit start)
  subtotals = @digest_columns(column => subtotal_digest(column, @subtotal_ends))
  times.subtotals += lap(edit start)
  values = @digest_columns(read_back)
  times.reading += lap(edit start)
  mix(mix(totals, subtotals), values)
}

fn lap(edit start: MonotonicTime) -> Duration {
  now = Clock.monotonic()
  now - replace(edit start, now)
}

fn run(rows: Size, recalculations: Size, percent_blank: Size = 0) {
  var start = Clock.monotonic(), sheet = Sheet.new(rows), times = Times {}, digest: u64 = 0
  sheet.make_gaps(percent_blank)
  making = lap(edit start)
  for _ in 0..recalculations { digest = mix(digest, sheet.recalculate(edit times)) }

  Console.print("{digest}")
  Log.line("making {making.ms()} ms, formulas {times.formulas.ms()} ms")
  Log.line("totals {times.totals.ms()} ms, subtotals {times.subtotals.ms()} ms")
  Log.line("reading {times.reading.ms()} ms, in all {(making + lap(edit start)).ms()} ms")
}

fn main() -> u8 {
  match Env.args().map(arg => Size.of(try arg.to_int())) {
    [] => run(1_000_000, 20)
    [some(rows), some(recalculations)] => run(rows, recalculations)
    [some(rows), some(recalculations), some(percent)] => run(rows, recalculations, percent)
    else => {
      Log.line("usage: sheet [ROWS RECALCULATIONS [PERCENT_BLANK]]")
      return 2
    }
  }

  0
}
