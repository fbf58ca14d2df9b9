import ../cells { Cell, ErrorCode, Integer, Value }

pub fn number(value: F64) -> Cell { Cell.from_number(value) }
pub fn integer(value: Integer) -> Cell { Cell.pack(:integer(value)) }
pub fn boolean(value: Bool) -> Cell { Cell.from_boolean(value) }
pub fn error(code: ErrorCode) -> Cell { Cell.from_error(code) }
pub fn string() -> Cell { Cell.from_string(7) }

// Values of every kind, at the edges where a rule changes.
pub fn edge_values() -> List<Value> {
  numbers = [0.0, -0.0, 0.1, -3.0, 5e-324, 1e308, F64.infinity(), -F64.infinity(), F64.nan()]
  integers: List<Integer> = [0, 1, -1, 1 << 25, 1 << 32, cells.max_integer, cells.min_integer]
  others: List<Value> = [:boolean(false), :boolean(true), :string(0), :string(0xffff_ffff)]
  numbers.map(x => Value.number(x))
    + integers.map(n => Value.integer(n))
    + others
    + ErrorCode.all.map(code => Value.error(code))
}
