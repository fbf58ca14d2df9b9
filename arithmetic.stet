// Arithmetic on cells. Nothing here fails: as in a spreadsheet, a problem is an error cell.
//
// The first of these rules that applies gives the answer.
// 1. An operand that's an error is passed along, the left one first.
// 2. A string gives #VALUE!.
// 3. Dividing by zero gives #DIV/0!.
// 4. Two integers add, subtract or multiply to an integer if it fits. A boolean counts as 0 or 1.
// 5. The rest is worked out in doubles, and gives a number, or #NUM! in place of a NaN.

part of cells

pub fn Cell.add(self, other: Cell) -> Cell {
  claim passes_errors_along(self, other, result)
  claim if @as_integer() is some(a) and other.as_integer() is some(b) { is_uncut(result, a + b) }

  combine(self, other, (a, b) => a + b, (x, y) => x + y)
}

pub fn Cell.subtract(self, other: Cell) -> Cell {
  claim passes_errors_along(self, other, result)
  claim if @as_integer() is some(a) and other.as_integer() is some(b) { is_uncut(result, a - b) }

  combine(self, other, (a, b) => a - b, (x, y) => x - y)
}

pub fn Cell.multiply(self, other: Cell) -> Cell {
  claim passes_errors_along(self, other, result)
  claim if @as_integer() is some(a) and other.as_integer() is some(b) { is_uncut(result, a * b) }

  combine(self, other, (a, b) => a.checked_mul(b), (x, y) => x * y)
}

// A quotient is never an integer cell, even if it's whole.
pub fn Cell.divide(self, other: Cell) -> Cell {
  claim passes_errors_along(self, other, result)

  dividend = @number_operand() else return error_for(self, other)
  divisor = other.number_operand() else return error_for(self, other)
  if divisor == 0.0 { return Cell.from_error(:division_by_zero) }
  number_result(dividend / divisor)
}

pub fn Cell.negate(self) -> Cell {
  claim if @is_error() { result == self }
  claim if @as_integer() is some(a) { result.as_integer() == -a }

  @multiply(integer_cell(-1))
}

spec fn passes_errors_along(left: Cell, right: Cell, answer: Cell) -> Bool {
  if left.is_error() { answer == left } else { not right.is_error() or answer == right }
}

// An integer answer is the exact one, and every exact answer that fits is given as an integer.
spec fn is_uncut(answer: Cell, exact: Int) -> Bool {
  if -(1 << 50) < exact < 1 << 50 {
    answer.as_integer() is some(integer) and integer == exact
  } else {
    not answer.is_integer()
  }
}

inline fn combine(
  left: Cell,
  right: Cell,
  on_integers: fn(Integer, Integer) -> Int?,
  on_numbers: fn(F64, F64) -> F64,
) -> Cell {
  if left.integer_operand() is some(a) and right.integer_operand() is some(b) {
    if on_integers(a, b) is some(exact) and Integer.of(exact) is some(fitting) {
      return integer_cell(fitting)
    }
  }

  // An Integer is exact as a double, so an answer that's too wide is rounded only once.
  x = left.number_operand() else return error_for(left, right)
  y = right.number_operand() else return error_for(left, right)
  number_result(on_numbers(x, y))
}

fn Cell.integer_operand(self) -> Integer? {
  if @as_boolean() is some(boolean) { Int(boolean) } else { @as_integer() }
}

fn Cell.number_operand(self) -> F64? {
  if @as_number() is some(number) { number } else { F64(try @integer_operand()) }
}

// The answer when at least one operand is an error or a string.
fn error_for(left: Cell, right: Cell) -> Cell {
  if left.is_error() {
    left
  } else if right.is_error() {
    right
  } else {
    Cell.from_error(:wrong_kind)
  }
}

fn number_result(number: F64) -> Cell {
  if number.is_nan() { Cell.from_error(:bad_number) } else { Cell.from_number(number) }
}
