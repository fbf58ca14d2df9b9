// Which bits stand for each kind of cell.
//
// A double is stored as its own bits. The other kinds use the patterns of NaNs whose sign bit is
// set, which are above every double when they're read as a u64:
//
//     0000_0000_0000_0000 to fff0_0000_0000_0000   a number. The only NaN is 7ff8_0000_0000_0000
//     fff1_0000_0000_000b                          a boolean b
//     fff2_0000_hhhh_hhhh                          a string handle h
//     fff3_0000_0000_000c                          an error code c
//     fff4_0000_0000_0000                          the blank
//     fff8_0000_0000_0001 to ffff_ffff_ffff_ffff   an integer n, as fffc_0000_0000_0000 + n
//
// So checking a kind takes one comparison, after a mask for the three that have a tag.
//
// The blank is the integer 0 with one bit cleared, and only integers are above it. That's what lets
// arithmetic and `sum` take it for 0 at almost no cost, so a new kind's bits belong below it.
//
// To add a kind, go through these:
// - Here: the table above, the constants, `is_in_layout` and the quicker checks below it.
// - cells.stet: `Kind`, `Value`, the kind's `from_`, `is_` and `as_` functions, `unpack`, and the
//   claim that a cell passes exactly one check. The compiler finds each `match` that lacks the
//   kind.
// - saving.stet: `Cell.from_bits`, which turns any pattern that it doesn't list into the NaN.
// - arithmetic.stet: `Cell.operand`, if the kind counts as an integer, or `error_for`, if it gives
//   an error other than #NUM!. `exponent_flip` relies on the bits of the integers and the blank.
// - sum_block.stet and summaries.stet: they skip a kind that they don't know, though COUNTA counts
//   it. proofs/sum.stet repeats the bounds of numbers and integers.
// - rules.stet and tests/plain.stet, which each state the rules again, and the test of the layout
//   in cells.tests.

part of cells

const last_number_bits: u64 = 0xfff0_0000_0000_0000  // This is negative infinity.
const tag_mask: u64 = 0xffff_0000_0000_0000
const boolean_tag: u64 = 0xfff1_0000_0000_0000
const string_tag: u64 = 0xfff2_0000_0000_0000
const error_tag: u64 = 0xfff3_0000_0000_0000
const blank_bits: u64 = 0xfff4_0000_0000_0000
const integer_tag: u64 = 0xfff8_0000_0000_0000  // Only an integer has all of these bits set.
const first_integer_bits: u64 = 0xfff8_0000_0000_0001
const zero_integer_bits: u64 = 0xfffc_0000_0000_0000

spec fn is_in_layout(bits: u64) -> Bool {
  (bits <= last_number_bits and F64.from_bits(bits).bits() == bits)
    or boolean_tag <= bits <= boolean_tag + 1
    or string_tag <= bits <= string_tag + u32.max_value()
    or error_tag <= bits < error_tag + u64(ErrorCode.all.size)
    or bits == blank_bits
    or bits >= first_integer_bits
}

// `sum` checks a cell's bits in each lane of a vector. These have the bounds of Cell's own checks,
// and differ only in comparing by `is_below`.
inline fn lane_is_number(bits: u64) -> Bool { is_below(bits, last_number_bits + 1) }
inline fn lane_is_integer(bits: u64) -> Bool { is_below(first_integer_bits - 1, bits) }
inline fn lane_is_error(bits: u64) -> Bool { bits & tag_mask == error_tag }

// The cell is neither an integer nor a blank.
inline fn lane_is_below_blank(bits: u64) -> Bool { is_below(bits, blank_bits) }

// Turns a blank's bits into the integer 0's, and leaves an integer's as they are.
inline fn blank_to_zero(bits: u64) -> u64 { bits | integer_tag }

// Arithmetic takes a blank for the integer 0, so it checks for both at once.
//
// The spelling matters. With `>` or `>=`, some columns of three or more operations fell back to
// scalar code and took three times as long, which timed/long_formulas.stet catches. With
// `is_below`, scalar code branched on the kind.
inline fn Cell.is_integer_or_blank(self) -> Bool { ~@bits < ~(blank_bits - 1) }

spec fn Cell.as_integer_or_blank(self) -> Integer? {
  if @is_blank() { 0 } else { @as_integer() }
}
