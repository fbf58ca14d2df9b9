// Two steps that arithmetic and `sum` both use, spelled so that they're cheap in vector code.

part of cells

// In vector code, a choice with zero is one AND, which is cheaper than a choice of two values.
inline fn bits_if(condition: Bool, bits: u64) -> u64 {
  if condition { bits } else { 0 }
}

// This is `a < b` as a signed comparison, which is the only kind that AVX2 has.
inline fn is_below(a: u64, b: u64) -> Bool {
  claim result == (a < b)

  Int.wrap(a ^ (1 << 63)) < Int.wrap(b ^ (1 << 63))
}
