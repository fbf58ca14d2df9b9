// A spreadsheet cell in eight bytes.
//
// This file makes, checks and unpacks a cell. layout.stet says which bits stand for each kind, and
// what to change when you add one.

pub module

part layout
part vectors
part rules
part arithmetic
part sum
part sum_block
part summaries
part saving
part proofs/doubles
part proofs/sum
part proofs/summaries

must not panic

// This range has every integer of 15 digits. It leaves out -2^50, so that any integer can be
// negated, and so that fff8_0000_0000_0000, the NaN that x86 makes by itself, means nothing.
pub const max_integer = (1 << 50) - 1
pub const min_integer = -max_integer

// An integer that fits in a cell.
pub type Integer = Int where min_integer <= it <= max_integer

// A position in the caller's string table.
pub type StringHandle = distinct u32

// A cell stores its code's position, so add new codes at the end.
pub table ErrorCode  | label: Str {
  empty_intersection | "#NULL!"
  division_by_zero   | "#DIV/0!"
  wrong_kind         | "#VALUE!"
  bad_reference      | "#REF!"
  unknown_name       | "#NAME?"
  bad_number         | "#NUM!"
  not_available      | "#N/A"
}

pub type Kind = number | integer | boolean | string | error | blank

// What a cell holds, in a form to `match` on. It's twice the size, so store the Cell.
pub type Value =
  | number(F64)
  | integer(Integer)
  | boolean(Bool)
  | string(StringHandle)
  | error(ErrorCode)
  | blank

// The failure for an integer that doesn't fit in a cell.
pub data TooWide { integer: Int }

TooWide is Shown {
  fn text(self) -> Text {
    "{@integer} is too wide for a cell, whose integers run from {min_integer} to {max_integer}"
  }
}

// `==` compares the bits, so it asks whether two cells have the same kind and value. The NaN equals
// itself, 0.0 differs from -0.0, and the integer 1 differs from the number 1.0.
pub type Cell { pub readonly bits: u64 }
  claim is_in_layout(@bits)

// Every cell passes exactly one of the six checks.
claim every cell: Cell {
  Int(cell.is_number())
      + Int(cell.is_integer())
      + Int(cell.is_boolean())
      + Int(cell.is_string())
      + Int(cell.is_error())
      + Int(cell.is_blank())
    == 1
}

// Stores any double. Every NaN becomes the one reserved NaN, which is still a number.
pub fn Cell.from_number(number: F64) -> Cell {
  claim result.is_number() and result.as_number() is some(out) and identical(out, number)
  claim result.bits == if number.is_nan() { 0x7ff8_0000_0000_0000 } else { number.bits() }

  Cell { bits: number.bits() }  // F64.bits does the folding: it has one answer for all NaNs.
}

// Stores an integer, or fails if it's outside min_integer..=max_integer.
pub fn Cell.from_integer(integer: Int) -> Cell fails TooWide {
  claim fails == (integer <= -(1 << 50) or integer >= 1 << 50)
  claim if succeeds { result.is_integer() and result.as_integer() == integer }

  integer_cell(Integer.of(integer) else fail TooWide { integer })
}

// The wrapping sum adds a signed number to an unsigned one. Its true value always fits.
fn integer_cell(integer: Integer) -> Cell { Cell { bits: zero_integer_bits +% u64.wrap(integer) } }

pub fn Cell.from_boolean(boolean: Bool) -> Cell {
  claim result.is_boolean() and result.as_boolean() == boolean

  Cell { bits: boolean_tag | u64(boolean) }
}

pub fn Cell.from_string(handle: StringHandle) -> Cell {
  claim result.is_string() and result.as_string() == handle

  Cell { bits: string_tag | u64(handle) }
}

pub fn Cell.from_error(code: ErrorCode) -> Cell {
  claim result.is_error() and result.as_error() == code

  Cell { bits: error_tag | u64(Int(code)) }
}

// The cell with nothing in it.
pub fn Cell.blank() -> Cell {
  claim result.is_blank()

  Cell { bits: blank_bits }
}

// Says whether the cell holds a double. An integer is a kind of its own.
pub fn Cell.is_number(self) -> Bool { @bits <= last_number_bits }
pub fn Cell.is_integer(self) -> Bool { @bits >= first_integer_bits }
pub fn Cell.is_boolean(self) -> Bool { @bits & tag_mask == boolean_tag }
pub fn Cell.is_string(self) -> Bool { @bits & tag_mask == string_tag }
pub fn Cell.is_error(self) -> Bool { @bits & tag_mask == error_tag }
pub fn Cell.is_blank(self) -> Bool { @bits == blank_bits }

// Each `as_` method returns none for a cell of any other kind, and never converts.
pub fn Cell.as_number(self) -> F64? {
  claim (result is not none) == @is_number()

  if @is_number() { F64.from_bits(@bits) } else { none }
}

pub fn Cell.as_integer(self) -> Integer? {
  claim (result is not none) == @is_integer()

  if @is_integer() { Int.wrap(@bits -% zero_integer_bits) } else { none }
}

pub fn Cell.as_boolean(self) -> Bool? {
  claim (result is not none) == @is_boolean()

  if @is_boolean() { @bits != boolean_tag } else { none }
}

pub fn Cell.as_string(self) -> StringHandle? {
  claim (result is not none) == @is_string()

  if @is_string() { StringHandle(@bits - string_tag) } else { none }
}

pub fn Cell.as_error(self) -> ErrorCode? {
  claim (result is not none) == @is_error()

  if @is_error() { ErrorCode.all[Int(@bits - error_tag)] } else { none }
}

pub fn Cell.kind(self) -> Kind {
  claim (result == :number) == @is_number() and (result == :integer) == @is_integer()
  claim (result == :boolean) == @is_boolean() and (result == :string) == @is_string()
  claim (result == :error) == @is_error() and (result == :blank) == @is_blank()

  match @unpack() {
    :number(_) => :number
    :integer(_) => :integer
    :boolean(_) => :boolean
    :string(_) => :string
    :error(_) => :error
    :blank => :blank
  }
}

pub fn Cell.pack(value: Value) -> Cell {
  claim identical(result.unpack(), value)

  match value {
    :number(number) => Cell.from_number(number)
    :integer(integer) => integer_cell(integer)
    :boolean(boolean) => Cell.from_boolean(boolean)
    :string(handle) => Cell.from_string(handle)
    :error(code) => Cell.from_error(code)
    :blank => Cell.blank()
  }
}

pub fn Cell.unpack(self) -> Value {
  // The round trips alone would let `pack` and `unpack` agree on a wrong value.
  claim match result {
    :number(number) => @as_number() is some(held) and identical(held, number)
    :integer(integer) => @as_integer() == integer
    :boolean(boolean) => @as_boolean() == boolean
    :string(handle) => @as_string() == handle
    :error(code) => @as_error() == code
    :blank => @is_blank()
  }

  if @as_number() is some(number) { return :number(number) }
  if @as_integer() is some(integer) { return :integer(integer) }
  if @as_boolean() is some(boolean) { return :boolean(boolean) }
  if @as_string() is some(handle) { return :string(handle) }
  if @is_blank() { return :blank }
  :error(@as_error() else panic("a cell has one of the six kinds"))
}

// No value has two cells, which is why `==` can compare the bits.
claim every cell: Cell { Cell.pack(cell.unpack()) == cell }

// A number prints as any F64 does, and isn't rounded to a spreadsheet's 15 digits. A string's text
// is in the caller's table, so only its handle is printed.
Cell is Shown {
  fn text(self) -> Text {
    match @unpack() {
      :number(number) => "{number}"
      :integer(integer) => "{integer}"
      :boolean(boolean) => if boolean { "TRUE" } else { "FALSE" }
      :string(handle) => "<string {handle}>"
      :error(code) => code.label
      :blank => ""
    }
  }
}
