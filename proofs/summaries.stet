// Why MIN and MAX find the winner, what AVERAGE knows of its parts, and why blanks change nothing.

part of cells

// The value that's in the lead once the whole range has been passed.
spec fn leader_of(range: [Cell], end: End) -> Cell? {
  claim (result is none) == (values_in(range) == 0)
  claim if result is some(leader) { leader.numeric_value() is not none }

  last = try range.last()
  before = leader_of(range[..range.size - 1], end)
  if last.numeric_value() is none { return before }
  if before is some(leader) and not beats(last, leader, end) { leader } else { last }
}

spec fn place_of_leader(range: [Cell], end: End) -> Int {
  last = range.last() else return 0
  before = range[..range.size - 1]
  if last.numeric_value() is none
      or (leader_of(before, end) is some(leader) and not beats(last, leader, end)) {
    place_of_leader(before, end)
  } else {
    range.size - 1
  }
}

proof fn leader_wins(range: [Cell], end: End) {
  require not has_a_nan(range)
  claim if leader_of(range, end) is some(leader) {
    wins_at(range, end, place_of_leader(range, end))
      and leader == range[place_of_leader(range, end)]
  }

  if range.size > 0 { leader_wins(range[..range.size - 1], end) }
}

proof fn nan_reaches_the_total(range: [Cell]) {
  claim if has_a_nan(range) { sum_of_numbers(range, 0.0).is_nan() }

  if range.size > 0 { nan_reaches_the_total(range[..range.size - 1]) }
}

proof fn what_the_sum_is(range: [Cell], total: Cell) {
  require total == sum(range)
  claim if first_error_in(range) is some(first) { total == first and total.is_error() }
  claim if first_error_in(range) is none and (has_a_nan(range) or total.is_error()) {
    total.as_error() == :bad_number
  }

  claim if values_in(range) == 0 and first_error_in(range) is none { total.is_integer() }

  nan_reaches_the_total(range)
  prove every integers: F64 { (F64.nan() + integers).is_nan() }
}

proof fn quotient_is_a_number(total: F64, value_count: Int) {
  require 0 < value_count <= max_integer, not total.is_nan()
  claim F64(value_count) >= 1.0
  claim not (total / F64(value_count)).is_nan()
}

proof fn dividing_by_a_count(total: Cell, value_count: Cell) {
  require is_fit_to_show(total), value_count.as_integer() is some(n) and n >= 0
  claim if total.is_error() { total.divide(value_count) == total }
  claim if total.numeric_value() is some(x) and value_count.as_integer() is some(n) {
    if n == 0 {
      total.divide(value_count).as_error() == :division_by_zero
    } else {
      total.divide(value_count).as_number() is some(mean)
        and identical(mean, x / F64(n))
        and not mean.is_nan()
    }
  }

  if total.numeric_value() is some(x) and value_count.as_integer() is some(n) and n > 0 {
    quotient_is_a_number(x, n)
  }
}

proof fn what_the_quotient_is(range: [Cell]) {
  spec total = sum(range)
  spec quotient = total.divide(count(range))
  claim if not quotient.is_number() { quotient.is_error() and is_average_of(range, quotient) }
  claim if quotient.as_number() is some(mean) {
    can_be_compared(range)
      and not mean.is_nan()
      and total.numeric_value() is some(x)
      and identical(x, total.to_double())
      and identical(mean, x / F64(values_in(range)))
  }

  what_the_sum_is(range, total)
  dividing_by_a_count(total, count(range))
}

proof fn what_the_ends_are(range: [Cell]) {
  require can_be_compared(range)

  spec lowest = minimum(range).to_double()
  spec highest = maximum(range).to_double()
  claim lowest <= highest
  claim has_an_infinity(range) == not (lowest.is_finite() and highest.is_finite())
}

proof fn blanks_add_nothing(range: [Cell]) {
  spec filled = without_blanks(range)
  claim sum_of_integers(filled) == sum_of_integers(range)
  claim identical(sum_of_numbers(filled, 0.0), sum_of_numbers(range, 0.0))
  claim values_in(filled) == values_in(range)
  claim filled.size == range.count(cell => not cell.is_blank())

  if range.size > 0 { blanks_add_nothing(range[..range.size - 1]) }
}

proof fn blanks_hide_nothing(range: [Cell]) {
  spec filled = without_blanks(range)
  claim first_error_in(filled) == first_error_in(range)
  claim has_a_number(filled) == has_a_number(range)
  claim has_a_nan(filled) == has_a_nan(range)
  claim has_an_infinity(filled) == has_an_infinity(range)

  if range.size > 0 { blanks_hide_nothing(range[..range.size - 1]) }
}

proof fn blanks_never_lead(range: [Cell]) {
  claim every end: End {
    leader_of(without_blanks(range), end) == leader_of(range, end)
  }

  if range.size > 0 { blanks_never_lead(range[..range.size - 1]) }
}
