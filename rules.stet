// The words that the claims on arithmetic and ranges use. They read a cell only as a caller can.
// The code that they judge uses the `is_` checks too, so those rest on the claims in cells.stet.

part of cells

spec fn passes_errors_along(left: Cell, right: Cell, answer: Cell) -> Bool {
  if left.is_error() { answer == left } else { not right.is_error() or answer == right }
}

// A string gives #VALUE!, unless there's an error to pass along.
spec fn refuses_strings(left: Cell, right: Cell, answer: Cell) -> Bool {
  if (left.is_string() or right.is_string()) and not left.is_error() and not right.is_error() {
    answer.as_error() == :wrong_kind
  }
}

// The integer that an operand counts as.
spec fn Cell.operand_integer(self) -> Int? {
  match @as_boolean() {
    some(true) => 1
    some(false) => 0
    none => if @is_blank() { 0 } else { @as_integer() }
  }
}

// The double that an operand counts as.
spec fn Cell.operand_double(self) -> F64? {
  if @operand_integer() is some(n) { F64(n) } else { @as_number() }
}

// This is none if either operand is a string or an error.
spec fn doubles_of(left: Cell, right: Cell) -> (F64, F64)? {
  (try left.operand_double(), try right.operand_double())
}

// An exact answer that fits is given as that integer, and a wider one as the nearest double.
spec fn is_uncut(answer: Cell, exact: Int, nearest: F64) -> Bool {
  if -(1 << 50) < exact < 1 << 50 {
    answer.as_integer() is some(integer) and integer == exact
  } else {
    answer.as_number() is some(number) and identical(number, nearest)
  }
}

// The answer is this double to the last bit, or #NUM! in place of a NaN.
spec fn is_double_answer(answer: Cell, double: F64) -> Bool {
  if double.is_nan() {
    answer.as_error() == :bad_number
  } else {
    answer.as_number() is some(number) and identical(number, double)
  }
}

// Whatever the rules say, a formula never shows a NaN, and never makes up a blank, a boolean or a
// handle into the caller's string table.
spec fn is_fit_to_show(answer: Cell) -> Bool {
  answer.is_integer() or answer.is_error() or (answer.as_number() is some(x) and not x.is_nan())
}

spec fn first_error_in(range: [Cell]) -> Cell? { range.first_where(cell => cell.is_error()) }

spec fn has_a_number(range: [Cell]) -> Bool { range.any(cell => cell.is_number()) }

// Each integer counts once, and the total may be wider than 64 bits.
spec fn sum_of_integers(range: [Cell]) -> Int { range.sum(cell => cell.as_integer() else 0) }

// Adds each number to `start` once, from first to last, rounding at every step.
spec fn sum_of_numbers(range: [Cell], start: F64) -> F64 {
  last = range.last() else return start
  before = sum_of_numbers(range[..range.size - 1], start)
  if last.as_number() is some(number) { before + number } else { before }
}

// The rules of `sum`, which leave each range only one answer.
spec fn is_sum_of(range: [Cell], answer: Cell) -> Bool {
  integers = sum_of_integers(range)
  if first_error_in(range) is some(first) {
    answer == first
  } else if not has_a_number(range) and -(1 << 50) < integers < 1 << 50 {
    answer.as_integer() is some(total) and total == integers
  } else {
    is_double_answer(answer, sum_of_numbers(range, 0.0) + F64(integers))
  }
}

spec fn values_in(range: [Cell]) -> Int {
  range.count(cell => cell.is_number() or cell.is_integer())
}

// A number or an integer as a double, by which MIN and MAX compare it. Unlike `operand_double`,
// it's none for a boolean or a blank, which the summaries skip.
spec fn Cell.numeric_value(self) -> F64? {
  if @as_integer() is some(n) { F64(n) } else { @as_number() }
}

spec fn has_a_nan(range: [Cell]) -> Bool {
  any cell in range { cell.as_number() is some(x) and x.is_nan() }
}

// The range has values, and no error or NaN.
spec fn can_be_compared(range: [Cell]) -> Bool {
  values_in(range) > 0 and first_error_in(range) is none and not has_a_nan(range)
}

spec fn lie_between(range: [Cell], low: F64, high: F64) -> Bool {
  every cell in range {
    if cell.numeric_value() is some(x) { low <= x <= high }
  }
}

// Both cells are values, and the first lies further toward that end.
spec fn beats(cell: Cell, other: Cell, end: End) -> Bool {
  cell.numeric_value() is some(x)
    and other.numeric_value() is some(y)
    and if end is :low { x < y } else { x > y }
}

// The cell at `at` is a value that beats every value before it, and that no cell beats.
spec fn wins_at(range: [Cell], end: End, at: Int) -> Bool {
  0 <= at < range.size
    and range[at].numeric_value() is not none
    and (every i in 0..at {
      range[i].numeric_value() is none or beats(range[at], range[i], end)
    })
    and (every i in 0..range.size { not beats(range[i], range[at], end) })
}

// The rules of MIN and MAX, which leave each range only one answer.
spec fn is_end_of(range: [Cell], end: End, answer: Cell) -> Bool {
  if first_error_in(range) is some(first) {
    answer == first
  } else if has_a_nan(range) {
    answer.as_error() == :bad_number
  } else if values_in(range) == 0 {
    answer.as_integer() == 0
  } else {
    any at in 0..range.size { wins_at(range, end, at) and answer == range[at] }
  }
}

spec fn has_an_infinity(range: [Cell]) -> Bool {
  any cell in range { cell.as_number() is some(x) and x.abs() == F64.infinity() }
}

// The rules of AVERAGE. It takes the sum, MIN and MAX from their functions, which have claims.
spec fn is_average_of(range: [Cell], answer: Cell) -> Bool {
  if first_error_in(range) is some(first) { return answer == first }
  if has_a_nan(range) { return answer.as_error() == :bad_number }
  if values_in(range) == 0 { return answer.as_error() == :division_by_zero }

  total = sum(range).numeric_value() else return answer.as_error() == :bad_number
  if not total.is_finite() and not has_an_infinity(range) {
    return answer.as_error() == :bad_number
  }

  mean = total / F64(values_in(range))
  minimum(range).numeric_value() is some(lowest)
    and maximum(range).numeric_value() is some(highest)
    and answer.as_number() is some(x)
    and identical(x, if mean < lowest { lowest } else if mean > highest { highest } else { mean })
}

spec fn without_blanks(range: [Cell]) -> [Cell] { range.filter(cell => not cell.is_blank()) }
