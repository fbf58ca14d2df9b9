// What `sum`'s loops know about the cells that they've passed.

part of cells

spec fn has_no_error(range: [Cell], end: Int) -> Bool {
  0 <= end <= range.size and every i in 0..end { not range[i].is_error() }
}
