// The digest is the one that the package gave before it was tuned.
test "a small sheet keeps its answers" {
  var sheet = Sheet.new(300), times = Times {}
  expect mix(0, sheet.recalculate(edit times)) == 10978928569752159367
}

test "a sheet with gaps has the formula answers of one with the integer 0 in them" {
  var gaps = Sheet.new(300), times = Times {}
  gaps.make_gaps(30)
  expect gaps.inputs.all(column => column.has(Cell.blank()))

  zero = Cell.from_integer(0)
  inputs = gaps.inputs.map(column => column.map(cell => if cell.is_blank() { zero } else { cell }))
  var zeros = Sheet { ..copy gaps, inputs }
  _ = gaps.recalculate(edit times)
  _ = zeros.recalculate(edit times)
  expect gaps.outputs == zeros.outputs
}
