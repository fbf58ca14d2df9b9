// Why arithmetic on integers can be done in doubles.
//
// The prover knows that positive doubles are ordered as their bits are, that small integers add
// exactly, and how far one rounding can move a value. It doesn't know which double a pattern of
// bits stands for, or that a product can be exact, so those are worked out here.

part of cells

// Each larger integer has a larger double, and so larger bits.
proof fn bits_rise(low: Int, high: Int) {
  require 1 << 52 <= low <= high <= 1 << 53
  decreases high - low
  claim F64(high).bits() - F64(low).bits() >= high - low

  if low < high {
    bits_rise(low, high - 1)
    prove 0.0 < F64(high - 1) < F64(high)
  }
}

// From 2^52 to 2^53 there are as many patterns as integers, so the bits can only rise by one each.
proof fn bits_are_consecutive(n: Int) {
  require 1 << 52 <= n <= 1 << 53
  claim F64(n).bits() == integer_bias_bits + n - bias_as_integer

  bits_rise(1 << 52, n)
  bits_rise(n, 1 << 53)
}

// `integer_bias` as an integer.
const bias_as_integer = 5 << 50

proof fn bias_comes_off(n: Integer) {
  claim identical(F64.from_bits(u64(integer_bias_bits + n)) - integer_bias, F64(n))

  bits_are_consecutive(n + bias_as_integer)
  prove identical(F64(n + bias_as_integer) - integer_bias, F64(n))
}

// The prover allows for a rounding in `F64(n)`, but takes a `floor` to be an exact integer. So the
// lemmas that bound an error speak of floors, and this one carries them over to integers.
proof fn is_its_own_floor(n: Int) {
  require -(1 << 53) < n < 1 << 53
  claim F64(n).floor() == F64(n)
  claim Int(F64(n).floor()) == n

  if n >= 0 {
    prove F64(Int(F64(n))) == F64(n).floor()
  } else {
    prove F64(Int(F64(n))) == F64(n).ceil()
    prove F64(n).ceil().floor() == F64(n).ceil()
  }
}

// The first integer that's too wide, as a double.
const too_wide = F64(1 << 50)

// At worst the product rounds by 1/8, and adding the bias by 3/4.
proof fn biased_product_is_near(x: F64, y: F64, exact: F64) {
  require x.abs() <= too_wide, y.abs() <= too_wide
  require integer_bias - too_wide <= exact <= integer_bias + too_wide
  require Int(x.floor()) * Int(y.floor()) + bias_as_integer == Int(exact.floor())
  claim (x.floor() * y.floor() + integer_bias - exact.floor()).abs() <= 0.9
}

// Here the doubles are 1 apart, so no other one is that near.
proof fn near_is_exact(x: F64, n: Int) {
  require 1 << 52 < n < 1 << 53, (x - F64(n)).abs() <= 0.9
  claim identical(x, F64(n))

  subtracting_keeps_order(x, F64(n - 1), F64(n))
  subtracting_keeps_order(F64(n + 1), x, F64(n))

  // So x lies between n's neighbors, and only one pattern of bits does.
  prove F64(n - 1) < x < F64(n + 1)
  bits_are_consecutive(n - 1)
  bits_are_consecutive(n + 1)
}

proof fn subtracting_keeps_order(x: F64, y: F64, amount: F64) {
  require amount.is_finite()
  claim if x <= y { x - amount <= y - amount }
}

proof fn product_that_fits_is_exact(a: Integer, b: Integer) {
  require min_integer <= a * b <= max_integer
  claim (F64(a) * F64(b) + integer_bias).bits() == integer_bias_bits + a * b

  exact = a * b + bias_as_integer
  is_its_own_floor(a)
  is_its_own_floor(b)
  is_its_own_floor(exact)
  biased_product_is_near(F64(a), F64(b), F64(exact))
  near_is_exact(F64(a) * F64(b) + integer_bias, exact)
  bits_are_consecutive(exact)
}

// A product that's past an end of the range rounds to no more than a quarter short of that end.
proof fn wide_product_is_near_or_past(x: F64, y: F64, end: F64) {
  require x.abs() <= too_wide, y.abs() <= too_wide, end.abs() == too_wide
  claim if end > 0.0 and Int(x.floor()) * Int(y.floor()) >= Int(end.floor()) {
    x.floor() * y.floor() - end.floor() >= -0.25
  }

  claim if end < 0.0 and Int(x.floor()) * Int(y.floor()) <= Int(end.floor()) {
    x.floor() * y.floor() - end.floor() <= 0.25
  }
}

// Adding the bias then rounds it to that end, or past it.
proof fn bias_rounds_to_the_end(product: F64) {
  require product.abs() <= 1e31
  claim if product - too_wide >= -0.25 { product + integer_bias >= integer_bias + too_wide }
  claim if product - -too_wide <= 0.25 { product + integer_bias <= integer_bias - too_wide }
}

proof fn wide_product_stays_wide(a: Integer, b: Integer) {
  claim if a * b > max_integer { F64(a) * F64(b) + integer_bias >= integer_bias + too_wide }
  claim if a * b < min_integer { F64(a) * F64(b) + integer_bias <= integer_bias - too_wide }

  is_its_own_floor(a)
  is_its_own_floor(b)
  wide_product_is_near_or_past(F64(a), F64(b), too_wide)
  wide_product_is_near_or_past(F64(a), F64(b), -too_wide)
  bias_rounds_to_the_end(F64(a) * F64(b))
}

proof fn counts_as_its_double(cell: Cell) {
  claim identical(cell.operand().to_double(), cell.operand_double() else F64.nan())
}
