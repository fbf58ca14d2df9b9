// The summaries of a range, other than its sum.
//
// A value is a number or an integer. Blanks, booleans, strings and errors aren't values.

part of cells

// How many values there are, the NaN included, as an integer. Like COUNT, it skips errors.
pub simd fn count(range: [Cell]) -> Cell {
  claim result.as_integer() is some(total) and total == values_in(range)
  claim never allocates
  claim terminates

  integer_cell(range.count(cell => cell.is_value()))
}

// How many cells aren't blank, as an integer. Like COUNTA, it counts errors.
pub simd fn counta(range: [Cell]) -> Cell {
  claim result.as_integer() is some(total) and total == range.count(cell => not cell.is_blank())
  claim never allocates
  claim terminates

  integer_cell(range.count(cell => not cell.is_blank()))
}

// The cell with the smallest value, as MIN gives. The first wins a tie, and with no values it's the
// integer 0. The range's first error comes before all that, and then a NaN gives #NUM!.
pub fn minimum(range: [Cell]) -> Cell {
  claim is_end_of(range, :low, result)
  claim if can_be_compared(range) {
    range.has(result)
      and result.numeric_value() is some(lowest)
      and lie_between(range, lowest, F64.infinity())
  }

  claim is_fit_to_show(result)
  claim never allocates
  claim terminates

  end_of(range, :low)
}

// The cell with the largest value, as MAX gives. Its other rules are those of `minimum`.
pub fn maximum(range: [Cell]) -> Cell {
  claim is_end_of(range, :high, result)
  claim if can_be_compared(range) {
    range.has(result)
      and result.numeric_value() is some(highest)
      and lie_between(range, -F64.infinity(), highest)
  }

  claim is_fit_to_show(result)
  claim never allocates
  claim terminates

  end_of(range, :high)
}

// The range's sum divided by its count, as AVERAGE gives. So it's a number, or the sum's error, or
// #DIV/0! if there are no values.
//
// A sum that's infinite though no value is gives #NUM!. A quotient that has rounded to below the
// minimum or above the maximum gives that end.
pub fn average(range: [Cell]) -> Cell {
  claim is_average_of(range, result)
  claim if result.as_number() is some(x) {
    minimum(range).numeric_value() is some(low)
      and maximum(range).numeric_value() is some(high)
      and low <= x <= high
  }

  claim is_fit_to_show(result) and not result.is_integer()
  claim never allocates
  claim terminates

  // A quotient that's an error is the right one, and any other is the sum over the count.
  proof what_the_quotient_is(range)

  // Some value is infinite exactly if the minimum or the maximum is, so only those are checked.
  proof if can_be_compared(range) { what_the_ends_are(range) }

  total = sum(range)
  quotient = total.divide(count(range))
  mean = quotient.as_number() else return quotient

  lowest = minimum(range).to_double()
  highest = maximum(range).to_double()
  if not total.to_double().is_finite() and lowest.is_finite() and highest.is_finite() {
    return Cell.from_error(:bad_number)
  }

  Cell.from_number(if mean < lowest { lowest } else if mean > highest { highest } else { mean })
}

// Two ranges that differ only in their blanks have the same sum and summaries, to the last bit.
pub proof fn blanks_change_no_summary(range: [Cell], other: [Cell]) {
  require without_blanks(range) == without_blanks(other)
  claim sum(range) == sum(other)
  claim count(range) == count(other) and counta(range) == counta(other)
  claim minimum(range) == minimum(other) and maximum(range) == maximum(other)
  claim average(range) == average(other)

  blanks_add_nothing(range)
  blanks_add_nothing(other)
  blanks_hide_nothing(range)
  blanks_hide_nothing(other)
  blanks_never_lead(range)
  blanks_never_lead(other)
}

type End = low | high

inline fn end_of(range: [Cell], end: End) -> Cell {
  claim is_end_of(range, end, result)
  claim if can_be_compared(range) { result == leader_of(range, end) }

  // No comparison with a NaN holds, so the first value takes the lead.
  var leader = integer_cell(0), lead = F64.nan()
  for at, cell in range {
    invariant has_no_error(range, at) and not has_a_nan(range[..at])
    invariant leader == (leader_of(range[..at], end) else integer_cell(0))
    invariant identical(lead, leader_of(range[..at], end)?.numeric_value() else F64.nan())

    if cell.is_error() { return cell }

    // `&` leaves one branch, which is seldom taken. One on the kind would often be mispredicted.
    value = cell.to_double()
    keeps_lead = if end is :low { lead <= value } else { lead >= value }
    if cell.is_value() & (not keeps_lead) {
      if value.is_nan() {
        return range[at..].first_where(later => later.is_error()) else Cell.from_error(:bad_number)
      }

      (leader, lead) = (cell, value)
    }
  }

  proof leader_wins(range, end)
  leader
}

inline fn Cell.is_value(self) -> Bool { @is_number() | @is_integer() }
