// Checks that a formula of three or more operations fills a column about as fast as its operations
// do one at a time, and with the same answers. test/optimized.sh runs it, and test/stays_vector.sh
// covers single operations.
//
// This has to be timed. When such formulas became three times slower, their loops were still vector
// code, but fell back to scalar code as they ran, for some kinds of cell.

import random
import ../cells { Cell }
import ../tests/calls { Operator }

// The two ways take turns in many short runs, and a formula fails only if it's too slow in most of
// them, so a busy or a slow machine doesn't fail it. A good one takes about 1.1 times as long as
// its steps.
const rows = 4096
const runs = 51
const max_slowdown = 2

type Columns { kinds: Text, a: List<Cell>, b: List<Cell>, c: List<Cell> }

fn Columns.new(kinds: Str, next_cell: fn() -> Cell) -> Columns {
  Columns {
    kinds,
    a: List.filled_by(rows, _ => next_cell()),
    b: List.filled_by(rows, _ => next_cell()),
    c: List.filled_by(rows, _ => next_cell()),
  }
}

// A formula starts from column a, and its operations take b, c, a, b and so on. Negating skips one.
fn Columns.fill_in_steps(self, edit out: [Cell], operators: [Operator]) {
  out.copy_from(@a)
  for step, operator in operators {
    right = [@b[..], @c[..], @a[..]][step % 3]
    match operator {
      :add => for row in 0..out.size { out[row] = out[row].add(right[row]) }
      :subtract => for row in 0..out.size { out[row] = out[row].subtract(right[row]) }
      :multiply => for row in 0..out.size { out[row] = out[row].multiply(right[row]) }
      :divide => for row in 0..out.size { out[row] = out[row].divide(right[row]) }
      :negate => for row in 0..out.size { out[row] = out[row].negate() }
    }
  }
}

fn fill(edit out: [Cell], a: [Cell], b: [Cell], c: [Cell], formula: fn(Cell, Cell, Cell) -> Cell) {
  for row in 0..out.size { out[row] = formula(a[row], b[row], c[row]) }
}

fn time(work: fn()) -> Duration {
  start = Clock.monotonic()
  work()
  Clock.monotonic() - start
}

fn check(sheets: [Columns], operators: [Operator], formula: fn(Cell, Cell, Cell) -> Cell) {
  for columns in sheets {
    var whole = List.filled(rows, Cell.blank()), stepped = List.filled(rows, Cell.blank())
    var slow_runs = 0
    for _ in 0..runs {
      whole_time = time(() => fill(edit whole, columns.a, columns.b, columns.c, formula))
      stepped_time = time(() => columns.fill_in_steps(edit stepped, operators))
      if whole_time > stepped_time * max_slowdown { slow_runs += 1 }
    }

    is_slow = slow_runs > runs / 2
    if whole != stepped or is_slow {
      Console.print("{operators} on {columns.kinds}: too slow in {slow_runs} of {runs} runs")
    }

    if whole != stepped { panic("that formula gave other answers than its steps") }
    if is_slow { panic("that formula is much slower than its steps") }
  }
}

// These three try every chain of three operations. Each chain is built as a loop of its own.
fn choose_first(sheets: [Columns]) {
  choose_second(sheets, :add, (x, y) => x.add(y))
  choose_second(sheets, :subtract, (x, y) => x.subtract(y))
  choose_second(sheets, :multiply, (x, y) => x.multiply(y))
  choose_second(sheets, :divide, (x, y) => x.divide(y))
  choose_second(sheets, :negate, (x, _) => x.negate())
}

fn choose_second(sheets: [Columns], first: Operator, start: fn(Cell, Cell) -> Cell) {
  choose_third(sheets, first, :add, (a, b, c) => start(a, b).add(c))
  choose_third(sheets, first, :subtract, (a, b, c) => start(a, b).subtract(c))
  choose_third(sheets, first, :multiply, (a, b, c) => start(a, b).multiply(c))
  choose_third(sheets, first, :divide, (a, b, c) => start(a, b).divide(c))
  choose_third(sheets, first, :negate, (a, b, _) => start(a, b).negate())
}

fn choose_third(
  sheets: [Columns],
  first: Operator,
  second: Operator,
  start: fn(Cell, Cell, Cell) -> Cell,
) {
  check(sheets, [first, second, :add], (a, b, c) => start(a, b, c).add(a))
  check(sheets, [first, second, :subtract], (a, b, c) => start(a, b, c).subtract(a))
  check(sheets, [first, second, :multiply], (a, b, c) => start(a, b, c).multiply(a))
  check(sheets, [first, second, :divide], (a, b, c) => start(a, b, c).divide(a))
  check(sheets, [first, second, :negate], (a, b, c) => start(a, b, c).negate())
}

fn check_longer_formulas(sheets: [Columns]) {
  check(sheets, [:add, :divide, :subtract, :multiply], (a, b, c) => {
    a.add(b).divide(c).subtract(a).multiply(b)
  })

  check(sheets, [:multiply, :add, :subtract, :divide, :negate], (a, b, c) => {
    a.multiply(b).add(c).subtract(a).divide(b).negate()
  })

  check(sheets, [:divide, :add, :multiply, :subtract, :multiply, :add], (a, b, c) => {
    a.divide(b).add(c).multiply(a).subtract(b).multiply(c).add(a)
  })
}

fn quantity(edit rng: random.Rng) -> Cell { Cell.pack(:integer(rng.below(1000))) }
fn price(edit rng: random.Rng) -> Cell { Cell.from_number(rng.float() * 1000.0) }

fn main() {
  var rng = random.new(1)
  sheets = [
    Columns("integers", () => quantity(edit rng)),
    Columns("numbers", () => price(edit rng)),
    Columns("mixed cells", () => match rng.below(10) {
      0..=2 => quantity(edit rng)
      3..=5 => price(edit rng)
      6 => Cell.from_boolean(rng.below(2) == 0)
      7 => Cell.from_string(0)
      8 => Cell.from_error(:not_available)
      else => Cell.blank()
    }),
  ]

  choose_first(sheets)
  check_longer_formulas(sheets)
}
