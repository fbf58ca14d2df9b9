import codec
import ../cells { Cell, CutOff, Value, load, save }
import ./helpers { blank, boolean, error, integer, number }
import ./plain { edge_bits, edge_values, plain_from_bits, plain_load }

test "a double's bits load as that number" {
  (bits, value) = each(
    (u64(0x4004_0000_0000_0000), 2.5),
    (u64(0x8000_0000_0000_0000), -0.0),
    (u64(0xfff0_0000_0000_0000), -F64.infinity()),
    (u64(0x7ff8_0000_0000_0000), F64.nan()),
    (u64(1), 5e-324),
    (u64(0), 0.0),
  )

  cell = Cell.from_bits(bits)
  expect cell == number(value) and cell.bits == bits
  expect not cell.is_blank()
}

test "another kind's bits load as that cell" {
  (bits, cell) = each(
    (u64(0xfffc_0000_0000_0004), integer(4)),
    (u64(0xfffb_ffff_ffff_fffe), integer(-2)),
    (u64(0xffff_ffff_ffff_ffff), integer(1_125_899_906_842_623)),
    (u64(0xfff8_0000_0000_0001), integer(-1_125_899_906_842_623)),
    (u64(0xfff1_0000_0000_0001), boolean(true)),
    (u64(0xfff2_0000_ffff_ffff), Cell.from_string(4_294_967_295)),
    (u64(0xfff3_0000_0000_0006), error(:not_available)),
    (u64(0xfff4_0000_0000_0000), blank()),
  )

  expect Cell.from_bits(bits) == cell and cell.bits == bits
}

test "bits that no cell has load as the reserved NaN" {
  bits: u64 = each(
    0x7ff0_0000_0000_0001,  // A signaling NaN.
    0x7ff8_0000_0000_0001,  // A NaN with a payload.
    0xfff8_0000_0000_0000,  // The NaN that x86 makes, which would be the integer -2^50.
    0xfff1_0000_0000_0002,  // A third boolean.
    0xfff2_0001_0000_0000,  // A handle of 33 bits.
    0xfff3_0000_0000_0007,  // An eighth error code.
    0xfff4_0000_0000_0001,  // A blank with something in it.
    0xfff5_0000_0000_0000,  // A tag that no kind has.
  )

  cell = Cell.from_bits(bits)
  expect cell.bits == 0x7ff8_0000_0000_0000
  expect cell.kind() == :number and "{cell}" == "NaN"
  expect cells.sum([integer(1), cell]) == error(:bad_number)
}

test "another program's NaN can load as an integer, but is the reserved NaN as a number" {
  bits: u64 = 0xffff_ffff_e000_0000
  expect Cell.from_bits(bits) == integer(1_125_899_369_971_712)
  expect Cell.from_number(F64.from_bits(bits)).bits == 0x7ff8_0000_0000_0000
}

test "any cell loads again from its bits" (value: Value) {
  cell = Cell.pack(value)
  expect Cell.from_bits(cell.bits) == cell
}

test "edge bits load as the plain version's cell, and so do those that differ in one bit" {
  for edge in edge_bits() {
    for bits in [edge] + List.filled_by(64, at => edge ^ (u64(1) << at)) {
      expect Cell.from_bits(bits) == Cell.pack(plain_from_bits(bits))
    }
  }
}

fn three_cells() -> List<Cell> { [number(2.5), integer(4), blank()] }

fn hex_bytes(digits: Str) -> List<u8> { codec.from_hex(digits) else panic("it's hex") }

fn three_cells_saved() -> List<u8> {
  hex_bytes("0000000000000440" + "040000000000fcff" + "000000000000f4ff")
}

test "a range saves as each cell's bytes, lowest first, and loads from them" {
  expect save(three_cells()) == three_cells_saved()

  range = load(three_cells_saved())
  expect range == three_cells()
  expect cells.sum(range) == number(6.5)
  expect cells.count(range) == integer(2)
  expect cells.average(range) == number(3.25)
}

test "bytes that end between two cells load as the cells before that" {
  range = [boolean(false), Cell.from_string(258), error(:division_by_zero)]
  bytes = save(range)
  expect bytes == hex_bytes("000000000000f1ff" + "020100000000f2ff" + "010000000000f3ff")
  expect load(bytes[..16]) == range[..2]
}

test "an error code that doesn't exist loads as the NaN, and is saved as that" {
  range = load(hex_bytes("070000000000f3ff"))
  expect range == [number(F64.nan())]
  expect cells.count(range) == integer(1)
  expect cells.minimum(range) == error(:bad_number)
  expect save(range) == hex_bytes("000000000000f87f")
}

test "a range loads from a part of a longer run of bytes, wherever it starts" {
  header_size = each(0..=8)
  file = List.filled(header_size, u8(0xff)) + three_cells_saved() + [0xff]
  expect load(file[header_size..header_size + 24]) == three_cells()
}

test "an empty range saves as no bytes, which load as an empty range" {
  expect save([]).is_empty()
  expect load([]).is_empty()
}

test "bytes that end part way through a cell are refused, with their number" {
  byte_count = 8 * each(0..=3) + each(1..=7)
  bytes = three_cells_saved() + List.filled(7, u8(0))
  expect load(bytes[..byte_count]) fails CutOff { byte_count }
}

expect "{CutOff { byte_count: 25 }}" == "can't load 25 bytes as cells, which take eight bytes each"

test "any range loads again as it was saved" (values: List<Value>) {
  range = (values + edge_values()).map(value => Cell.pack(value))
  expect load(save(range)) == range
}

test "any bytes load as the plain version's cells, or are refused" (bytes: List<u8>) {
  whole = bytes[..bytes.size - bytes.size % 8]
  expect load(whole) == plain_load(whole).map(value => Cell.pack(value))
  if whole.size < bytes.size { expect load(bytes) fails CutOff { byte_count: bytes.size } }
}
