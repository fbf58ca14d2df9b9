import bytes

test "a double is stored as its own bits, and comes back with them" {
  (number, bits) = each(
    (0.0, u64(0)),
    (-0.0, u64(0x8000_0000_0000_0000)),
    (1.5, u64(0x3ff8_0000_0000_0000)),
    (5e-324, u64(1)),
    (F64.min_value(), u64(0xffef_ffff_ffff_ffff)),
    (F64.infinity(), u64(0x7ff0_0000_0000_0000)),
    (-F64.infinity(), u64(0xfff0_0000_0000_0000)),
  )

  cell = Cell.from_number(number)
  expect cell.bits == bits
  expect cell.as_number()?.bits() == bits
}

test "a NaN with another kind's pattern is folded into the reserved one" {
  sign = each(u64(0), u64(1) << 63)
  tag = u64(each(0x7ff0..=0x7fff)) << 48
  payload = each(u64(1), u64(0xffff_ffff), u64(0xffff_ffff_ffff))
  cell = Cell.from_number(F64.from_bits(sign | tag | payload))
  expect cell.bits == 0x7ff8_0000_0000_0000
  expect cell.as_number()?.is_nan() == true
  expect cell.as_string() is none
}

test "integers come back, up to both ends of the range" {
  integer = each(0, 1, -1, 999_999_999_999_999, 1_125_899_906_842_623, -1_125_899_906_842_623)
  expect Cell.from_integer(integer).as_integer() == integer
}

test "an integer that's too wide is refused" {
  integer = each(1 << 50, -(1 << 50), (1 << 51) + 7, Int.max_value(), Int.min_value())
  expect Cell.from_integer(integer) fails TooWide { integer }
}

expect "{TooWide { integer: 1 << 50 }}"
  == "1125899906842624 is too wide for a cell, whose integers run from -1125899906842623 to 1125899906842623"

test "booleans, handles and error codes come back" (boolean: Bool, position: u32, code: ErrorCode) {
  expect Cell.from_boolean(boolean).as_boolean() == boolean
  expect Cell.from_string(StringHandle(position)).as_string() == StringHandle(position)
  expect Cell.from_error(code).as_error() == code
}

test "a blank is a blank, and nothing else" {
  blank = Cell.blank()
  expect blank.is_blank() and blank.unpack() == :blank
  expect not (blank.is_number() or blank.is_integer() or blank.is_boolean())
  expect not (blank.is_string() or blank.is_error())
  expect blank.as_number() is none and blank.as_integer() is none and blank.as_boolean() is none
  expect blank.as_string() is none and blank.as_error() is none
  expect blank == Cell.blank()

  zero = each(Cell.from_integer(0), Cell.from_number(0.0), Cell.from_boolean(false))
  expect blank != zero and not zero.is_blank()
}

test "a NaN with the blank's own bits becomes the reserved NaN" {
  cell = Cell.from_number(F64.from_bits(Cell.blank().bits))
  expect cell.bits == 0x7ff8_0000_0000_0000
  expect not cell.is_blank()
}

test "the layout is the one that's documented" {
  expect Cell.from_boolean(true).bits == 0xfff1_0000_0000_0001
  expect Cell.from_string(0xffff_ffff).bits == 0xfff2_0000_ffff_ffff
  expect Cell.from_error(:not_available).bits == 0xfff3_0000_0000_0006
  expect Cell.blank().bits == 0xfff4_0000_0000_0000
  expect Cell.from_integer(min_integer).bits == 0xfff8_0000_0000_0001
  expect Cell.from_integer(0).bits == 0xfffc_0000_0000_0000
  expect Cell.from_integer(max_integer).bits == 0xffff_ffff_ffff_ffff
}

// The claims name a code by its case, so this is what ties each to the label that a user sees.
test "each error code keeps its position and its label" {
  (code, position, label) = each(
    (ErrorCode.empty_intersection, u64(0), "#NULL!"),
    (ErrorCode.division_by_zero, u64(1), "#DIV/0!"),
    (ErrorCode.wrong_kind, u64(2), "#VALUE!"),
    (ErrorCode.bad_reference, u64(3), "#REF!"),
    (ErrorCode.unknown_name, u64(4), "#NAME?"),
    (ErrorCode.bad_number, u64(5), "#NUM!"),
    (ErrorCode.not_available, u64(6), "#N/A"),
  )

  expect Cell.from_error(code).bits == 0xfff3_0000_0000_0000 + position
  expect "{Cell.from_error(code)}" == label
}

test "a value unpacks as it was packed" (value: Value) {
  unpacked = Cell.pack(value).unpack()
  if value is :number(number) {
    expect unpacked is :number(out) and out.bits() == number.bits()
  } else {
    expect unpacked == value
  }
}

test "each kind is told apart and printed" {
  (value, kind, text) = each(
    (Value.number(-2.5), Kind.number, "-2.5"),
    (Value.number(-0.0), Kind.number, "0"),
    (Value.number(1.0), Kind.number, "1"),
    (Value.number(0.1 + 0.2), Kind.number, "0.30000000000000004"),
    (Value.number(1e16), Kind.number, "10000000000000000"),
    (Value.number(1e21), Kind.number, "1e+21"),
    (Value.number(-F64.infinity()), Kind.number, "-Infinity"),
    (Value.number(F64.nan()), Kind.number, "NaN"),
    (Value.integer(-7), Kind.integer, "-7"),
    (Value.boolean(true), Kind.boolean, "TRUE"),
    (Value.boolean(false), Kind.boolean, "FALSE"),
    (Value.string(3), Kind.string, "<string 3>"),
    (Value.error(:division_by_zero), Kind.error, "#DIV/0!"),
    (Value.blank, Kind.blank, ""),
  )

  expect Cell.pack(value).kind() == kind
  expect "{Cell.pack(value)}" == text
}

test "equal cells have the same kind and bits" {
  expect Cell.from_number(F64.nan()) == Cell.from_number(-F64.nan())
  expect Cell.from_number(0.0) != Cell.from_number(-0.0)
  expect Cell.from_number(1.0) != Cell.from_integer(1)
}

fn memory_for(count: Size) -> Int {
  bytes.memory_size(List.filled(count, Cell.from_integer(1))) else panic("cells can be measured")
}

test "a cell takes eight bytes" {
  smaller = memory_for(1024)
  larger = memory_for(2048)
  expect larger - smaller == 8 * 1024
}
