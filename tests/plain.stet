// Slow, plain versions of the package's rules, and the values to compare them on. The tests here
// use them, and so do the programs in test/ and timed/. Nothing in bench/ does.

import ../cells { ErrorCode, Integer, StringHandle, Value }
import ./calls { Operator, Summary }

// The rules for mixing kinds, on unpacked values and with 128-bit integers.
pub fn plain_answer(operator: Operator, left: Value, right: Value) -> Value {
  // Negating has one operand, so only that one's kind may decide which rule applies.
  plain_on_values(operator, left, if operator is :negate { left } else { right })
}

// allow(may-not-terminate): each call turns one of the two operands into an integer.
fn plain_on_values(operator: Operator, left: Value, right: Value) -> Value {
  match (left, right) {
    (:error(_), _) => left
    (_, :error(_)) => right
    (:string(_), _) | (_, :string(_)) => :error(:wrong_kind)
    (:blank, _) => plain_on_values(operator, :integer(0), right)
    (_, :blank) => plain_on_values(operator, left, :integer(0))
    (:boolean(a), _) => plain_on_values(operator, :integer(Int(a)), right)
    (_, :boolean(b)) => plain_on_values(operator, left, :integer(Int(b)))
    (:integer(a), :integer(b)) => plain_on_integers(operator, a, b)
    (:integer(a), :number(y)) => plain_on_numbers(operator, F64(a), y)
    (:number(x), :integer(b)) => plain_on_numbers(operator, x, F64(b))
    (:number(x), :number(y)) => plain_on_numbers(operator, x, y)
  }
}

fn plain_on_integers(operator: Operator, a: i128, b: i128) -> Value {
  exact = match operator {
    :add => a + b
    :subtract => a - b
    :multiply => a * b
    :divide => return plain_on_numbers(operator, F64(a), F64(b))
    :negate => -a
  }

  if exact.abs() < 1 << 50 { :integer(Int(exact)) } else { :number(F64(exact)) }
}

fn plain_on_numbers(operator: Operator, x: F64, y: F64) -> Value {
  answer = match operator {
    :add => x + y
    :subtract => x - y
    :multiply => x * y
    :divide if y == 0.0 => return :error(:division_by_zero)
    :divide => x / y
    :negate => -x
  }

  if answer.is_nan() { :error(:bad_number) } else { :number(answer) }
}

pub fn plain_summary(summary: Summary, values: [Value]) -> Value {
  match summary {
    :sum => plain_sum(values)
    :count => plain_count(values)
    :counta => plain_counta(values)
    :minimum => plain_minimum(values)
    :maximum => plain_maximum(values)
    :average => plain_average(values)
  }
}

// The rules of SUM, on unpacked values and one at a time.
pub fn plain_sum(values: [Value]) -> Value {
  var numbers = List<F64>(), integers: i128 = 0
  for value in values {
    match value {
      :number(x) => numbers.push(x)
      :integer(n) => integers += n
      :blank | :boolean(_) | :string(_) => {}
      :error(_) => return value
    }
  }

  if numbers.is_empty() and integers.abs() < 1 << 50 { return :integer(Int(integers)) }

  var total = 0.0
  for x in numbers + [F64(integers)] { total += x }
  if total.is_nan() { :error(:bad_number) } else { :number(total) }
}

fn plain_count(values: [Value]) -> Value {
  :integer(values.filter(value => value is :number(_) | :integer(_)).size)
}

fn plain_counta(values: [Value]) -> Value {
  :integer(values.filter(value => value is not :blank).size)
}

fn plain_minimum(values: [Value]) -> Value { plain_first_by(values, x => x) }
fn plain_maximum(values: [Value]) -> Value { plain_first_by(values, x => -x) }

// The rules of MIN and MAX, by a stable sort.
fn plain_first_by(values: [Value], key: fn(F64) -> F64) -> Value {
  if values.first_where(value => value is :error(_)) is some(error) { return error }
  if values.any(value => value is :number(x) and x.is_nan()) { return :error(:bad_number) }

  var keyed = values.filter_map(value => (value, key(try plain_numeric_value(value))))
  keyed.sort_with((a, b) => a.1 < b.1)
  keyed.first()?.0 else :integer(0)
}

fn plain_average(values: [Value]) -> Value {
  lowest = plain_numeric_value(plain_minimum(values)) else return plain_minimum(values)
  highest = plain_numeric_value(plain_maximum(values)) else return plain_maximum(values)

  total = plain_sum(values)
  if is_infinite(total) and not values.any(is_infinite) { return :error(:bad_number) }
  match plain_answer(:divide, total, plain_count(values)) {
    :number(x) if x < lowest => :number(lowest)
    :number(x) if x > highest => :number(highest)
    quotient => quotient
  }
}

fn is_infinite(value: Value) -> Bool { value is :number(x) and x.abs() == F64.infinity() }

fn plain_numeric_value(value: Value) -> F64? {
  match value {
    :number(x) => x
    :integer(n) => F64(n)
    :blank | :boolean(_) | :string(_) | :error(_) => none
  }
}

// What 64 bits load as, by taking them apart as an engine would have to.
pub fn plain_from_bits(bits: u64) -> Value {
  low = Int(bits & 0xffff_ffff_ffff)
  integer = i128(bits) - 0xfffc_0000_0000_0000
  match bits >> 48 {
    0xfff1 if low <= 1 => :boolean(low == 1)
    0xfff2 if low < 1 << 32 => :string(StringHandle(low))
    0xfff3 if low < ErrorCode.all.size => :error(ErrorCode.all[low])
    0xfff4 if low == 0 => :blank
    else => if integer.abs() < 1 << 50 {
      :integer(Int(integer))
    } else {
      :number(F64.from_bits(bits))
    }
  }
}

// What the bytes of whole cells load as, a byte at a time.
pub fn plain_load(bytes: [u8]) -> List<Value> {
  bytes.chunks(8).map(eight => {
    var bits: u64 = 0
    for byte in reverse eight { bits = bits * 256 + u64(byte) }
    plain_from_bits(bits)
  })
}

// Bits at and beside both ends of each kind's patterns, with either sign.
pub fn edge_bits() -> List<u64> {
  var patterns = List<u64>()
  for top in [0, 0x3ff0, 0x7fef] + List.filled_by(16, tag => 0x7ff0 + tag) {
    for sign in [u64(0), u64(1) << 63] {
      for low in [0, 1, 2, 6, 7, 0xffff_ffff, 0x1_0000_0000, 0xffff_ffff_ffff] {
        patterns.push(sign | (u64(top) << 48) | u64(low))
      }
    }
  }

  patterns
}

// Values of every kind, at the edges where a rule changes.
pub fn edge_values() -> List<Value> {
  numbers = [0.0, -0.0, 0.1, -3.0, 5e-324, 1e308, F64.infinity(), -F64.infinity(), F64.nan()]
  extremes = [-5e-324, F64.max_value(), F64.min_value(), F64(1 << 50), F64(5 << 50)]
  integers: List<Integer> = [0, 1, -1, 1 << 25, 1 << 32, cells.max_integer, cells.min_integer]
  others: List<Value> = [:boolean(false), :boolean(true), :string(0), :string(0xffff_ffff)]
  numbers.map(x => Value.number(x))
    + extremes.map(x => Value.number(x))
    + integers.map(n => Value.integer(n))
    + others
    + [Value.blank]
    + ErrorCode.all.map(code => Value.error(code))
}
