# Notes

## Open questions
- Is it right that a stray NaN loses its bits when it's loaded? The ticket "Load saved cells again" says
  that a loaded cell has the bits that it was given, but SPEC.md and rule 3 allow only one NaN. They
  clash on just the NaN patterns that no cell has, such as 7ff8000000000001, fff8000000000000 (x86's own
  NaN) and fff3000000000007 (an error code that doesn't exist). Rule 3 is kept, so those load as the
  reserved NaN, 7ff8000000000000. Saving never writes them.

## Rules that must always hold
1. A cell takes eight bytes, and an ordinary double is stored as its own bits. A cell that can be made
   today keeps its bytes and its answers when a kind is added.
2. What I put in a cell comes out with the same kind and value, infinities and negative zero included.
3. A cell is exactly one kind. Every NaN becomes one reserved number, and never passes for a handle,
   a blank or anything else. A blank never passes for another kind.
4. An integer that's too wide is refused, and an answer that's too wide becomes the nearest double.
   Neither is ever cut short or wrapped.
5. An error is never lost: if an operand or a cell in the range is an error, so is the answer. The only
   exceptions are COUNT, which skips errors, and COUNTA, which counts them.
6. The sum and each summary of ten million mixed cells take a fraction of a second, on one core, and
   allocate nothing. In the sum and in a formula column, a blank costs no more time than the integer 0.
7. Arithmetic, the sum and the summaries never give the NaN, a boolean, a string or a blank, and a sum
   is never negative zero.
8. In arithmetic, a blank gives exactly what the integer 0 would give in its place.
9. Putting blanks into a range, or taking them out, never changes its sum or any summary, to the last
   bit.
10. Where a range has values (numbers or integers), and no error or NaN, MIN and MAX are cells of that
    range, no value lies outside them, and an AVERAGE that isn't an error lies between them, ends
    included.
11. Any cell or range that I save loads again exactly as it was, with the same kinds and values in the
    same order. The bytes are each cell's eight, lowest first on every machine, with no header.
12. No bytes make loading crash. Any 64 bits load as a cell, which has those bits unless rule 3 folds
    them. A cell that's cut off part way is never dropped or padded: the whole load is refused, by a
    failure that gives the number of bytes.
13. Saving ten million mixed cells takes a fraction of a second, and so does loading them.

## Other rules
- The sum of a range with no values and no errors is the integer 0.
- The sum adds the integers' total last, so it can round differently from a chain of `add`: the integer
  100 and the numbers -100.0 and 0.1 sum to 0.09999999999999432, where the chain gives 0.1.
- AVERAGE divides that sum, so its order of adding counts: [-infinity, 1e308, 1e308] averages to
  -infinity, but [1e308, 1e308, -infinity] to #NUM!. And [-0.0] averages to 0.0.
- Past 2^53, an integer answer can lose its last digits, and only its kind says so:
  999999999999999 × 11 is the number 10999999999999988.
- Formatting is the engine's job. A number prints with the fewest digits that identify it, as in
  `0.30000000000000004`, `1e+21`, `-Infinity` and `NaN`. Both zeros print as `0`, and the integer 1 and
  the number 1.0 both as `1`.
- A boolean prints as `TRUE` or `FALSE`, an error as its label, and a blank as empty text. A string
  prints as `<string 3>`, since the engine owns the string table, and the package never looks a handle up.
