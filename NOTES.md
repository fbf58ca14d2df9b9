# Notes

## Rules that must always hold
1. A cell takes eight bytes, and an ordinary double is stored as its own bits.
2. What I put in a cell comes out with the same kind and value, infinities and negative zero included.
3. A cell is exactly one kind, and never passes for another. Every NaN becomes one reserved number,
   7ff8000000000000.
4. An integer that's too wide is refused, and an answer that's too wide becomes the nearest double.
   Neither is ever cut short or wrapped.
5. An error is never lost: if an operand or a cell in the range is an error, so is the answer. The only
   exceptions are COUNT, which skips errors, and COUNTA, which counts them.
6. On ten million mixed cells, the sum, each summary, saving and loading each take a fraction of a
   second. The sum and the summaries use one core, and allocate nothing. In the sum and in a formula
   column, a blank costs no more time than the integer 0.
7. Arithmetic, the sum and the summaries never give the NaN, a boolean, a string or a blank, and a sum
   is never negative zero.
8. In arithmetic, a blank gives exactly what the integer 0 would give in its place. Putting blanks into
   a range, or taking them out, never changes its sum or any summary, to the last bit.
9. Where a range has values (numbers or integers), and no error or NaN, MIN and MAX are cells of that
   range, no value lies outside them, and an AVERAGE that isn't an error lies between them, ends
   included.
10. Any cell or range that I save loads again exactly as it was, with the same kinds and values in the
    same order. The bytes are each cell's eight, lowest first on every machine, with no header. Adding a
    kind must never change another cell's bytes or its answers.
11. No bytes make loading crash. Any 64 bits load as the cell that has them, or as the reserved NaN if no
    cell does. A cell that's cut off part way is never dropped or padded: the whole load is refused, by
    a failure that gives the number of bytes.

The size in rule 1, and rule 6, aren't promised in a build for JavaScript.

## Other rules
- The sum of a range with no values and no errors is the integer 0.
- An answer that has become a number stays one, even if it would fit an integer again:
  1125899906842623 + 1 − 1 is the number 1125899906842623.0.
- Only a number can be negative zero. 0 × −5 is the integer 0, but 0 × −5.0 and 0 ÷ −5 are −0.0.
- [−0.0] averages to 0.0.
- Formatting is the engine's job. A number prints with the fewest digits that identify it, as in
  `0.30000000000000004`, `1e+21`, `-Infinity` and `NaN`. Both zeros print as `0`, and the integer 1 and
  the number 1.0 both as `1`.
- A boolean prints as `TRUE` or `FALSE`, and an error as its label. A string prints as `<string 3>`,
  since the engine owns the string table, and the package never looks a handle up.
