// How the programs in test/ and timed/ fail.

import ../cells { Cell }

// The problem is printed first, since an optimized build leaves the values out of a panic's
// message.
pub fn check(is_right: Bool, problem: fn() -> Text) {
  if is_right { return }
  Console.print("wrong: {problem()}")
  panic("a check failed")
}

pub fn check_cell(answer: Cell, expected: Cell, call: fn() -> Text) {
  check(answer == expected, () => "{call()} gave {bits_of(answer)}, and not {bits_of(expected)}")
}

// The printed form wouldn't tell 0.0 from -0.0, or an integer from a number.
pub fn bits_of(cell: Cell) -> Text { cell.bits.hex(16) }
