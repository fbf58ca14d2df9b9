import ../cells {
  Cell, ErrorCode, Value, average, count, counta, max_integer, maximum, minimum, sum,
}
import ./calls { Summary }
import ./helpers { blank, boolean, error, integer, number, string }
import ./plain { edge_values, plain_summary }

fn nan() -> Cell { number(F64.nan()) }

test "a range of several kinds is summarized by its values" {
  range = [integer(4), blank(), number(2.5), boolean(true), string(), blank(), integer(-2)]
  expect count(range) == integer(3)
  expect counta(range) == integer(5)
  expect minimum(range) == integer(-2)
  expect maximum(range) == integer(4)
  expect average(range) == number(1.5)
}

test "a blank or a boolean isn't a zero" {
  range = [blank(), integer(-3), number(-7.5), boolean(false)]
  expect minimum(range) == number(-7.5)
  expect maximum(range) == integer(-3)
  expect average(range) == number(-5.25)
  expect minimum([blank(), boolean(false), integer(3), blank()]) == integer(3)
}

test "a range may have no values" {
  full: List<Cell> = [blank(), boolean(true), string()]
  (size, filled) = each((3, integer(2)), (0, integer(0)))
  range = full[..size]
  expect count(range) == integer(0)
  expect counta(range) == filled
  expect minimum(range) == integer(0)
  expect maximum(range) == integer(0)
  expect average(range) == error(:division_by_zero)
}

test "COUNT skips errors and counts the NaN, and COUNTA counts both" {
  range = [integer(1), nan(), blank(), error(:bad_reference), error(:not_available)]
  expect count(range) == integer(2)
  expect counta(range) == integer(4)
}

test "the first error is the answer even after a NaN, which alone gives #NUM!" {
  range = [integer(1), nan(), blank(), error(:bad_reference), error(:not_available)]
  (size, code) = each((5, ErrorCode.bad_reference), (3, ErrorCode.bad_number))
  expect minimum(range[..size]) == error(code)
  expect maximum(range[..size]) == error(code)
  expect average(range[..size]) == error(code)
}

test "the first cell wins a tie, and keeps its kind" {
  (first, second) = each(
    (number(1.0), integer(1)),
    (integer(1), number(1.0)),
    (number(0.0), number(-0.0)),
    (number(-0.0), integer(0)),
  )

  expect minimum([first, second]) == first
  expect maximum([first, second]) == first
}

test "the widest integer is told from the doubles beside it" {
  widest = integer(max_integer)
  below = number(F64(max_integer) - 0.125)
  above = number(F64(max_integer) + 0.125)
  expect minimum([above, widest]) == widest and minimum([widest, below]) == below
  expect maximum([below, widest]) == widest and maximum([widest, above]) == above
}

test "infinities are values" {
  range = [number(F64.infinity()), number(-F64.infinity())]
  expect minimum(range) == range[1]
  expect maximum(range) == range[0]
  expect minimum(range[..1]) == range[0]
  expect maximum(range[1..]) == range[1]
}

test "an average is a number, even if it's whole" {
  expect average([integer(1), number(1.0)]) == number(1.0)
  expect average([integer(1), integer(3)]) == number(2.0)
  expect average([number(-0.0)]) == number(0.0)
}

test "an average that rounds past an end is that end, as a number" {
  sign = each(1.0, -1.0)
  tenths = List.filled(3, number(0.1 * sign))
  expect sum(tenths) == number(0.30000000000000004 * sign)
  expect average(tenths) == number(0.1 * sign)

  wide = List.filled(17, integer(999_999_999_999_999))
  for size in 9..=17 {
    expect average(wide[..size]) == number(999_999_999_999_999.0)
  }
}

test "an average is infinite only if a value is" {
  sign = each(1.0, -1.0)
  huge = number(1e308 * sign)
  infinity = number(F64.infinity() * sign)
  expect average([huge, huge]) == error(:bad_number)
  expect average([infinity, integer(1)]) == infinity
  expect average([huge, huge, infinity]) == infinity
  expect average([infinity, infinity.negate()]) == error(:bad_number)
  expect average([infinity.negate(), huge, huge]) == infinity.negate()
  expect average([huge, huge, infinity.negate()]) == error(:bad_number)
}

test "the order of large numbers decides whether their sum and average overflow" {
  sorted = [number(1e308), number(1e308), number(-1e308), number(-1e308)]
  expect sum(sorted) == number(F64.infinity())
  expect average(sorted) == error(:bad_number)

  alternating = [number(1e308), number(-1e308), number(1e308), number(-1e308)]
  expect sum(alternating) == number(0.0)
  expect average(alternating) == number(0.0)
}

fn summaries_of(range: [Cell]) -> List<Cell> { Summary.all.map(summary => summary.apply(range)) }

test "blanks never change the sum or a summary" (values: List<Value>, gaps: List<u8>) {
  keeps_errors = each(true, false)
  filled = values
    .filter(value => value is not :blank and (keeps_errors or value is not :error(_)))
    .map(value => Cell.pack(value))

  var range = copy filled
  for gap in gaps { range.insert(Int(gap) % (range.size + 1), blank()) }
  expect summaries_of(range) == summaries_of(filled)
  expect not summaries_of(range).has(blank())
}

fn expect_plain_summaries(values: [Value]) {
  range = values.map(value => Cell.pack(value))
  for summary in Summary.all {
    expect summary.apply(range) == Cell.pack(plain_summary(summary, values))
  }
}

test "any range gives the plain version's summaries, with its errors and without" (
  values: List<Value>,
) {
  expect_plain_summaries(values)
  expect_plain_summaries(values.filter(value => value is not :error(_)))
}

test "every three edge values give the plain version's summaries" {
  edges = edge_values()
  a = edges[each(0..edges.size)]
  for b in edges {
    for c in edges { expect_plain_summaries([a, b, c]) }
  }
}
