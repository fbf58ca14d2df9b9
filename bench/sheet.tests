// The digest is the one that the package gave before it was tuned.
test "a small sheet keeps its answers" {
  var sheet = Sheet.new(300), times = Times {}
  expect mix(0, sheet.recalculate(edit times)) == 10978928569752159367
}
