// The package's calls as cases, so that a test, a script or a benchmark can loop over them.

import ../cells { Cell }

// Negating takes the left operand, and ignores the right.
pub type Operator = add | subtract | multiply | divide | negate

pub fn Operator.apply(self, left: Cell, right: Cell) -> Cell {
  match self {
    :add => left.add(right)
    :subtract => left.subtract(right)
    :multiply => left.multiply(right)
    :divide => left.divide(right)
    :negate => left.negate()
  }
}

// Each operator has a loop of its own, as it would in an engine, so that it becomes vector code.
// test/stays_vector.sh finds those loops by how their lines begin.
pub fn fill_column(edit out: [Cell], operator: Operator, left: [Cell], right: [Cell]) {
  match operator {
    :add => for row in 0..out.size { out[row] = left[row].add(right[row]) }
    :subtract => for row in 0..out.size { out[row] = left[row].subtract(right[row]) }
    :multiply => for row in 0..out.size { out[row] = left[row].multiply(right[row]) }
    :divide => for row in 0..out.size { out[row] = left[row].divide(right[row]) }
    :negate => for row in 0..out.size { out[row] = left[row].negate() }
  }
}

// The calls that make one cell from a range: the sum, and the five other summaries.
pub table Summary | label: Str {
  sum             | "SUM"
  count           | "COUNT"
  counta          | "COUNTA"
  minimum         | "MIN"
  maximum         | "MAX"
  average         | "AVERAGE"
}

pub fn Summary.apply(self, range: [Cell]) -> Cell {
  match self {
    :sum => cells.sum(range)
    :count => cells.count(range)
    :counta => cells.counta(range)
    :minimum => cells.minimum(range)
    :maximum => cells.maximum(range)
    :average => cells.average(range)
  }
}
