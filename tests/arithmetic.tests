import random
import ../cells { Cell, Value, max_integer, min_integer }
import ./calls { Operator }
import ./helpers { blank, boolean, error, integer, number, string }
import ./plain { edge_values, plain_answer }

test "integers stay integers, and a number makes the answer a number" {
  expect integer(2).add(integer(3)) == integer(5)
  expect integer(2).subtract(integer(3)) == integer(-1)
  expect integer(-2).multiply(integer(3)) == integer(-6)
  expect integer(2).add(number(3.0)) == number(5.0)
  expect integer(6).divide(integer(3)) == number(2.0)
  expect integer(7).divide(integer(2)) == number(3.5)
  expect boolean(true).add(boolean(true)) == integer(2)
}

test "an integer answer that's too wide becomes the nearest double" {
  expect integer(max_integer - 1).add(integer(1)) == integer(max_integer)
  expect integer(max_integer).add(integer(1)) == number(1_125_899_906_842_624.0)
  expect integer(min_integer).subtract(integer(1)) == number(-1_125_899_906_842_624.0)

  // In 64 bits, this product would wrap to 0.
  expect integer(1 << 32).multiply(integer(1 << 32)) == number(18_446_744_073_709_551_616.0)
}

test "a wide answer can lose its last digits, and stays a number once it's one" {
  expect integer(999_999_999_999_999).multiply(integer(11)) == number(10_999_999_999_999_988.0)
  expect integer(1_125_899_906_842_623).add(integer(1)).subtract(integer(1))
    == number(1_125_899_906_842_623.0)
}

test "a zero answer has a sign only if it's a number" {
  expect integer(0).multiply(integer(-5)) == integer(0)
  expect integer(0).multiply(number(-5.0)) == number(-0.0)
  expect integer(0).divide(integer(-5)) == number(-0.0)
  expect blank().multiply(number(-2.5)) == number(-0.0)
}

test "the left error wins, and any error wins over a new one" {
  expect error(:not_available).add(error(:bad_reference)) == error(:not_available)
  expect string().multiply(error(:bad_reference)) == error(:bad_reference)
  expect error(:unknown_name).divide(integer(0)) == error(:unknown_name)
  expect string().divide(integer(0)) == error(:wrong_kind)
}

test "dividing by any zero is #DIV/0!" {
  zero = each(integer(0), number(0.0), number(-0.0), boolean(false))
  expect each(integer(1), number(0.0)).divide(zero) == error(:division_by_zero)
}

test "infinities are ordinary answers, but a NaN is #NUM!" {
  infinity = number(F64.infinity())
  expect number(1e308).multiply(integer(10)) == infinity
  expect infinity.subtract(infinity) == error(:bad_number)
  expect number(F64.nan()).add(integer(1)) == error(:bad_number)
}

test "negating" {
  expect integer(min_integer).negate() == integer(max_integer)
  expect integer(0).negate() == integer(0)
  expect number(0.0).negate() == number(-0.0)
  expect boolean(true).negate() == integer(-1)
  expect string().negate() == error(:wrong_kind)
  expect number(F64.nan()).negate() == error(:bad_number)
}

test "a blank counts as the integer 0" {
  expect blank().add(integer(5)) == integer(5)
  expect blank().subtract(blank()) == integer(0)
  expect blank().multiply(number(2.5)) == number(0.0)
  expect blank().multiply(number(F64.infinity())) == error(:bad_number)
  expect blank().divide(integer(4)) == number(0.0)
  expect blank().negate() == integer(0)
  expect integer(7).divide(blank()) == error(:division_by_zero)
  expect blank().add(string()) == error(:wrong_kind)
  expect blank().add(error(:not_available)) == error(:not_available)
}

fn expect_plain_answers(left: Value, right: Value) {
  for operator in Operator.all {
    expect operator.apply(Cell.pack(left), Cell.pack(right))
      == Cell.pack(plain_answer(operator, left, right))
  }
}

test "every pair of edge values gives the plain version's answers" {
  for left in edge_values() {
    for right in edge_values() { expect_plain_answers(left, right) }
  }
}

test "any two values give the plain version's answers" (left: Value, right: Value) {
  expect_plain_answers(left, right)
}

test "any two integers give the plain version's answers" (a: cells.Integer, b: cells.Integer) {
  expect_plain_answers(:integer(a), :integer(b))
}

test "integer answers on both sides of the range's ends are the plain version's" {
  var rng = random.new(1)
  for width in 1..=50 {
    a = (1 << (width - 1)) + rng.below(1 << (width - 1))
    for near in [max_integer - a, max_integer / a, (1 << 53) / a] {
      for b in near - 1..=min(near + 2, max_integer) {
        for (left, right) in [(a, b), (a, -b), (-a, b), (-a, -b)] {
          expect_plain_answers(:integer(left), :integer(right))
        }
      }
    }
  }
}

test "products of every width are the plain version's" {
  var rng = random.new(2)
  for width in 0..=50 {
    for other_width in 0..=width {
      a = rng.below(1 << width)
      b = rng.below(1 << other_width)
      expect_plain_answers(:integer(a), :integer(b))
      expect_plain_answers(:integer(a), :integer(-b))
    }
  }
}
