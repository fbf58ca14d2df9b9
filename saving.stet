// Saving cells, and loading them again.
//
// A saved range is each cell's eight bytes in order, lowest first on every machine, with no header.
// The file and the string table are the caller's to save.

part of cells

// The failure for bytes that end part way through a cell. `byte_count` is how many there were in
// all.
pub data CutOff { byte_count: Int }

CutOff is Shown {
  fn text(self) -> Text {
    "can't load {@byte_count.with_noun("byte", "bytes")} as cells, which take eight bytes each"
  }
}

// Loads a cell from what its `bits` gave. It never fails: the only bits that no cell has are those
// of stray NaNs, and like any other NaN they become the reserved one.
//
// For a double from elsewhere use `from_number`, since its NaN may have another kind's pattern.
pub fn Cell.from_bits(bits: u64) -> Cell {
  claim if is_in_layout(bits) { result.bits == bits } else { result.bits == 0x7ff8_0000_0000_0000 }
  claim if not F64.from_bits(bits).is_nan() { result.is_number() and result.bits == bits }

  is_other_kind = boolean_tag <= bits <= boolean_tag + 1
    or string_tag <= bits <= string_tag + u32.max_value()
    or error_tag <= bits < error_tag + u64(ErrorCode.all.size)
    or bits == blank_bits
    or bits >= first_integer_bits
  if is_other_kind { Cell { bits } } else { Cell.from_number(F64.from_bits(bits)) }
}

// Every cell loads again as it was.
claim every cell: Cell { Cell.from_bits(cell.bits) == cell }

// The bytes that `load` makes this range from.
pub fn save(range: [Cell]) -> List<u8> {
  claim result.size == 8 * range.size
  claim every at in 0..range.size { result.load_le64(8 * at) == range[at].bits }
  claim never panics
  claim terminates

  var bytes = List.filled(8 * range.size, u8(0))
  for at, cell in range { bytes.store_le64(8 * at, cell.bits) }
  bytes
}

// Loads each eight bytes as `Cell.from_bits` does, or fails if the last cell is cut off.
pub fn load(bytes: [u8]) -> List<Cell> fails CutOff {
  claim fails == (bytes.size % 8 != 0)
  claim if fails CutOff(problem) { problem.byte_count == bytes.size }
  claim if succeeds { 8 * result.size == bytes.size }
  claim if succeeds {
    every at in 0..result.size { result[at] == Cell.from_bits(bytes.load_le64(8 * at)) }
  }

  claim never panics
  claim terminates

  if bytes.size % 8 != 0 { fail CutOff { byte_count: bytes.size } }
  List.filled_by(bytes.size / 8, at => Cell.from_bits(bytes.load_le64(8 * at)))
}

// Any range that's saved loads again exactly as it was.
pub proof fn saved_range_loads_again(range: [Cell]) {
  claim (load(save(range)) == range) catch _ { false }
}
