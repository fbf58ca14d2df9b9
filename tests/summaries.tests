import ../cells { Cell, ErrorCode, Value, count, counta, max_integer, maximum, minimum }
import ./helpers { blank, boolean, error, integer, number, string }
import ./plain { edge_values, plain_count, plain_counta, plain_maximum, plain_minimum }

fn nan() -> Cell { number(F64.nan()) }

test "a range of several kinds is summarized by its values" {
  range = [integer(4), blank(), number(2.5), boolean(true), string(), blank(), integer(-2)]
  expect count(range) == integer(3)
  expect counta(range) == integer(5)
  expect minimum(range) == integer(-2)
  expect maximum(range) == integer(4)
}

test "a blank or a boolean isn't a zero" {
  range = [blank(), integer(-3), number(-7.5), boolean(false)]
  expect minimum(range) == number(-7.5)
  expect maximum(range) == integer(-3)
  expect minimum([blank(), boolean(false), integer(3), blank()]) == integer(3)
}

test "a range may have no values" {
  full: List<Cell> = [blank(), boolean(true), string()]
  (size, filled) = each((3, integer(2)), (0, integer(0)))
  range = full[..size]
  expect count(range) == integer(0)
  expect counta(range) == filled
  expect minimum(range) == integer(0)
  expect maximum(range) == integer(0)
}

test "COUNT skips errors and counts the NaN, and COUNTA counts both" {
  range = [integer(1), nan(), blank(), error(:bad_reference), error(:not_available)]
  expect count(range) == integer(2)
  expect counta(range) == integer(4)
}

test "the first error is the answer even after a NaN, which alone gives #NUM!" {
  range = [integer(1), nan(), blank(), error(:bad_reference), error(:not_available)]
  (size, code) = each((5, ErrorCode.bad_reference), (3, ErrorCode.bad_number))
  expect minimum(range[..size]) == error(code)
  expect maximum(range[..size]) == error(code)
}

test "the first cell wins a tie, and keeps its kind" {
  (first, second) = each(
    (number(1.0), integer(1)),
    (integer(1), number(1.0)),
    (number(0.0), number(-0.0)),
    (number(-0.0), integer(0)),
  )

  expect minimum([first, second]) == first
  expect maximum([first, second]) == first
}

test "the widest integer is told from the doubles beside it" {
  widest = integer(max_integer)
  below = number(F64(max_integer) - 0.125)
  above = number(F64(max_integer) + 0.125)
  expect minimum([above, widest]) == widest and minimum([widest, below]) == below
  expect maximum([below, widest]) == widest and maximum([widest, above]) == above
}

test "infinities are values" {
  range = [number(F64.infinity()), number(-F64.infinity())]
  expect minimum(range) == range[1]
  expect maximum(range) == range[0]
  expect minimum(range[..1]) == range[0]
  expect maximum(range[1..]) == range[1]
}

fn expect_plain_summaries(values: [Value]) {
  range = values.map(value => Cell.pack(value))
  expect count(range) == Cell.pack(plain_count(values))
  expect counta(range) == Cell.pack(plain_counta(values))
  expect minimum(range) == Cell.pack(plain_minimum(values))
  expect maximum(range) == Cell.pack(plain_maximum(values))
}

test "any range gives the plain version's summaries, with its errors and without" (
  values: List<Value>,
) {
  expect_plain_summaries(values)
  expect_plain_summaries(values.filter(value => value is not :error(_)))
}

test "every three edge values give the plain version's summaries" {
  edges = edge_values()
  a = edges[each(0..edges.size)]
  for b in edges {
    for c in edges { expect_plain_summaries([a, b, c]) }
  }
}
