// The way back from saved bits to a cell.

part of cells

// Loads a cell from what its `bits` gave. It never fails: the only bits that no cell has are those
// of stray NaNs, and like any other NaN they become the reserved one.
//
// For a double from elsewhere use `from_number`, since its NaN may have another kind's pattern.
pub fn Cell.from_bits(bits: u64) -> Cell {
  claim if is_in_layout(bits) { result.bits == bits } else { result.bits == 0x7ff8_0000_0000_0000 }
  claim if not F64.from_bits(bits).is_nan() { result.is_number() and result.bits == bits }

  is_other_kind = boolean_tag <= bits <= boolean_tag + 1
    or string_tag <= bits <= string_tag + u32.max_value()
    or error_tag <= bits < error_tag + u64(ErrorCode.all.size)
    or bits == blank_bits
    or bits >= first_integer_bits
  if is_other_kind { Cell { bits } } else { Cell.from_number(F64.from_bits(bits)) }
}

// Every cell loads again as it was.
claim every cell: Cell { Cell.from_bits(cell.bits) == cell }
