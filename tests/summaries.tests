import ../cells { Cell, Value, count, counta }
import ./helpers { blank, boolean, error, integer, number, string }
import ./plain { edge_values, plain_count, plain_counta }

fn nan() -> Cell { number(F64.nan()) }

test "a range of several kinds is summarized by its values" {
  range = [integer(4), blank(), number(2.5), boolean(true), string(), blank(), integer(-2)]
  expect count(range) == integer(3)
  expect counta(range) == integer(5)
}

test "a range may have no values" {
  full: List<Cell> = [blank(), boolean(true), string()]
  (size, filled) = each((3, integer(2)), (0, integer(0)))
  range = full[..size]
  expect count(range) == integer(0)
  expect counta(range) == filled
}

test "COUNT skips errors and counts the NaN, and COUNTA counts both" {
  range = [integer(1), nan(), blank(), error(:bad_reference), error(:not_available)]
  expect count(range) == integer(2)
  expect counta(range) == integer(4)
}

fn expect_plain_summaries(values: [Value]) {
  range = values.map(value => Cell.pack(value))
  expect count(range) == Cell.pack(plain_count(values))
  expect counta(range) == Cell.pack(plain_counta(values))
}

test "any range gives the plain version's summaries, with its errors and without" (
  values: List<Value>,
) {
  expect_plain_summaries(values)
  expect_plain_summaries(values.filter(value => value is not :error(_)))
}

test "every three edge values give the plain version's summaries" {
  edges = edge_values()
  a = edges[each(0..edges.size)]
  for b in edges {
    for c in edges { expect_plain_summaries([a, b, c]) }
  }
}
