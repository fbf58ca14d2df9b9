// Arithmetic on cells. Nothing here fails: as in a spreadsheet, a problem is an error cell.
//
// The first of these rules that applies gives the answer.
// 1. An operand that's an error is passed along, the left one first.
// 2. A string gives #VALUE!.
// 3. Dividing by zero gives #DIV/0!.
// 4. Two integers add, subtract or multiply to an integer if it fits. A boolean counts as 0 or 1,
//    and a blank as 0.
// 5. The rest is worked out in doubles, and gives a number, or #NUM! in place of a NaN.
//
// Each operation is inlined, and uses only what AVX2 can do to four cells at once, so a caller's
// loop down a column becomes vector code with no branch on the kinds. A 64-bit integer product
// would prevent that. test/stays_vector.sh checks this.

part of cells

// The doubles from 2^52 to 2^53 are consecutive integers with consecutive bits. So for any Integer
// n, the double `integer_bias + n` and n's cell differ only in their top thirteen bits, and
// `exponent_flip` turns each into the other. AVX2 has no instruction for those conversions.
// The cell has all of the flipped bits set, so clearing them does the same, and also turns a blank
// into the double for 0.
//
// The bias is 5 * 2^50. The upper half of those doubles would work too, but the proof of `multiply`
// needs the lower half, where the prover's bound on a rounding is tighter.
const exponent_flip: u64 = 0xbcc8_0000_0000_0000
const integer_bias_bits = zero_integer_bits ^ exponent_flip
const integer_bias = F64.from_bits(integer_bias_bits)

pub inline fn Cell.add(self, other: Cell) -> Cell {
  claim passes_errors_along(self, other, result)
  claim refuses_strings(self, other, result)
  claim if @operand_integer() is some(a) and other.operand_integer() is some(b) {
    is_uncut(result, a + b, nearest: F64(a + b))
  }

  claim if doubles_of(self, other) is some((x, y)) and (@is_number() or other.is_number()) {
    is_double_answer(result, x + y)
  }

  claim is_fit_to_show(result)
  claim never allocates

  prove if @operand_integer() is some(a) and other.operand_integer() is some(b) {
    a + b == 0 or identical(F64(a) + F64(b), F64(a + b))
  }

  combine(self, other, add_bits, (x, y) => x + y)
}

pub inline fn Cell.subtract(self, other: Cell) -> Cell {
  claim passes_errors_along(self, other, result)
  claim refuses_strings(self, other, result)
  claim if @operand_integer() is some(a) and other.operand_integer() is some(b) {
    is_uncut(result, a - b, nearest: F64(a - b))
  }

  claim if doubles_of(self, other) is some((x, y)) and (@is_number() or other.is_number()) {
    is_double_answer(result, x - y)
  }

  claim is_fit_to_show(result)
  claim never allocates

  prove if @operand_integer() is some(a) and other.operand_integer() is some(b) {
    a - b == 0 or identical(F64(a) - F64(b), F64(a - b))
  }

  combine(self, other, subtract_bits, (x, y) => x - y)
}

pub inline fn Cell.multiply(self, other: Cell) -> Cell {
  claim passes_errors_along(self, other, result)
  claim refuses_strings(self, other, result)

  // Both factors are exact, and IEEE 754 rounds their product to the nearest double.
  claim if @operand_integer() is some(a) and other.operand_integer() is some(b) {
    is_uncut(result, a * b, nearest: F64(a) * F64(b))
  }

  claim if doubles_of(self, other) is some((x, y)) and (@is_number() or other.is_number()) {
    is_double_answer(result, x * y)
  }

  claim is_fit_to_show(result)
  claim never allocates

  combine(self, other, multiply_bits, (x, y) => x * y)
}

// A quotient is never an integer cell, even if it has no fraction.
pub inline fn Cell.divide(self, other: Cell) -> Cell {
  claim passes_errors_along(self, other, result)
  claim refuses_strings(self, other, result)
  claim if doubles_of(self, other) is some((x, y)) {
    if y == 0.0 { result.as_error() == :division_by_zero } else { is_double_answer(result, x / y) }
  }

  claim is_fit_to_show(result)
  claim never allocates

  divisor = other.operand().to_double()
  quotient = @operand().to_double() / divisor
  is_by_zero = divisor == 0.0
  if is_by_zero | quotient.is_nan() {
    own_error = if is_by_zero {
      Cell.from_error(:division_by_zero)
    } else {
      Cell.from_error(:bad_number)
    }

    return error_for(self, other, own_error)
  }

  Cell.from_number(quotient)
}

pub inline fn Cell.negate(self) -> Cell {
  claim if @is_error() { result == self }
  claim if @is_string() { result.as_error() == :wrong_kind }
  claim if @operand_integer() is some(a) { result.as_integer() == -a }
  claim if @as_number() is some(x) { is_double_answer(result, -x) }
  claim is_fit_to_show(result)
  claim never allocates

  operand = @operand()
  if operand.is_integer_or_blank() {
    return Cell { bits: (zero_integer_bits +% integer_bias_bits) -% operand.biased_bits() }
  }

  number_or_error(self, self, -F64.from_bits(operand.bits))
}

// In arithmetic, a blank gives exactly what the integer 0 gives in its place.
pub proof fn blank_counts_as_zero(other: Cell, blank: Cell, zero: Cell) {
  require blank.is_blank(), zero.as_integer() == 0
  claim blank.add(other) == zero.add(other) and other.add(blank) == other.add(zero)
  claim blank.subtract(other) == zero.subtract(other)
  claim other.subtract(blank) == other.subtract(zero)
  claim blank.multiply(other) == zero.multiply(other)
  claim other.multiply(blank) == other.multiply(zero)
  claim blank.divide(other) == zero.divide(other) and other.divide(blank) == other.divide(zero)
  claim blank.negate() == zero.negate()
}

// Given two integers or blanks, `on_integers` returns the bits of the exact answer's cell if it
// fits, and otherwise any bits below first_integer_bits. A sum or a difference that's too wide
// either falls below that, or wraps past zero and lands far below it.
inline fn combine(
  left: Cell,
  right: Cell,
  on_integers: fn(Cell, Cell) -> u64,
  on_numbers: fn(F64, F64) -> F64,
) -> Cell {
  proof {
    counts_as_its_double(left)
    counts_as_its_double(right)
  }

  a = left.operand()
  b = right.operand()
  exact = on_integers(a, b)
  if a.is_integer_or_blank() & b.is_integer_or_blank() and is_below(first_integer_bits - 1, exact) {
    return Cell { bits: exact }
  }

  // An Integer is exact as a double, so an answer that's too wide is rounded only once.
  number_or_error(left, right, on_numbers(a.to_double(), b.to_double()))
}

inline fn add_bits(a: Cell, b: Cell) -> u64 {
  a.biased_bits() +% b.biased_bits() +% (zero_integer_bits - 2 * integer_bias_bits)
}

inline fn subtract_bits(a: Cell, b: Cell) -> u64 {
  a.biased_bits() -% b.biased_bits() +% zero_integer_bits
}

// A product that fits is exact as a double, and rounding never brings a wider one into the range.
inline fn multiply_bits(a: Cell, b: Cell) -> u64 {
  claim if a.as_integer_or_blank() is some(m) and b.as_integer_or_blank() is some(n) {
    if min_integer <= m * n <= max_integer {
      result == zero_integer_bits + m * n
    } else {
      result < first_integer_bits
    }
  }

  proof if a.as_integer_or_blank() is some(m) and b.as_integer_or_blank() is some(n) {
    if min_integer <= m * n <= max_integer {
      product_that_fits_is_exact(m, n)
    } else {
      wide_product_stays_wide(m, n)
    }
  }

  (a.to_double() * b.to_double() + integer_bias).bits() ^ exponent_flip
}

// Turns a boolean into the integer 0 or 1, and leaves any other cell as it is.
inline fn Cell.operand(self) -> Cell {
  claim result.as_integer_or_blank() == @operand_integer()
  claim @is_boolean() or result == self

  Cell { bits: @bits ^ bits_if(@is_boolean(), boolean_tag ^ zero_integer_bits) }
}

// A number, an integer or a blank as a double. Any other kind is a NaN, and so is any answer made
// from it.
inline fn Cell.to_double(self) -> F64 {
  claim if @as_number() is some(x) { identical(result, x) }
  claim if @as_integer_or_blank() is some(n) { identical(result, F64(n)) }
  claim if not @is_number() and @as_integer_or_blank() is none { result.is_nan() }

  proof if @as_integer_or_blank() is some(n) { bias_comes_off(n) }

  F64.from_bits(@biased_bits()) - F64.from_bits(bits_if(@is_integer_or_blank(), integer_bias_bits))
}

// The bits of the double `integer_bias + n` for an integer n, where a blank is 0. Any other cell
// gives its own bits.
inline fn Cell.biased_bits(self) -> u64 {
  claim if @as_integer_or_blank() is some(n) {
    result == integer_bias_bits + n
  } else {
    result == @bits
  }

  @bits & ~bits_if(@is_integer_or_blank(), exponent_flip)
}

inline fn number_or_error(left: Cell, right: Cell, answer: F64) -> Cell {
  claim if answer.is_nan() { passes_errors_along(left, right, result) }
  claim if answer.is_nan() { refuses_strings(left, right, result) }
  claim if doubles_of(left, right) is not none { is_double_answer(result, answer) }
  claim is_fit_to_show(result)

  if answer.is_nan() { return error_for(left, right, Cell.from_error(:bad_number)) }
  Cell.from_number(answer)
}

// Applies the first two rules, and gives `own_error` if neither operand is an error or a string.
inline fn error_for(left: Cell, right: Cell, own_error: Cell) -> Cell {
  claim passes_errors_along(left, right, result) and refuses_strings(left, right, result)
  claim if doubles_of(left, right) is not none { result == own_error }
  claim if own_error.is_error() { result.is_error() }

  var error = if left.is_string() | right.is_string() {
    Cell.from_error(:wrong_kind)
  } else {
    own_error
  }

  error = if right.is_error() { right } else { error }
  if left.is_error() { left } else { error }
}
