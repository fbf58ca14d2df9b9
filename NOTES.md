# Notes

## Open questions
- **Should integer arithmetic that leaves the integer range be an error?** The spec refuses an
  integer that's too wide. That's taken to be about making a cell. A spreadsheet shows
  100000000 × 100000000 as 1E+16, so arithmetic gives the nearest double. Past 2^53 that can lose the
  last digits, and only the kind says so: 999999999999999 × 11 ends in 9, but prints as
  10999999999999988. The alternative is #NUM!, in `sum` too.
- **Should a number print as a spreadsheet shows it?** The spec says nothing of printing, so a number
  prints as any double does. A spreadsheet rounds to 15 digits, and shows 0.1 + 0.2 as 0.3. That would
  also stop a rounded product from looking like an exact integer, but different numbers would print alike.
- **Is an empty cell wanted?** The spec lists five kinds and none is empty, so there isn't one. The
  layout has tags to spare.
- **Should `sum` add strictly from first to last?** It adds the integers apart, which keeps them exact,
  and their total last. So it can round differently from a chain of `add`: the integer 100 and the
  numbers -100.0 and 0.1 sum to 0.09999999999999432, where the chain gives 0.1.
- **Who owns the string table?** The spec asks for a single value type, so the engine does. A handle
  is any u32, and the package never looks one up.
- **May `sum` use several cores?** It doesn't. Doing so saved about 5% of a recalculation, but a
  caller that says `claim never allocates` was then refused, and the program grew by 1 MB.
- **Does an engine fill one formula column at a time?** The arithmetic is tuned for that, which is how
  "row by row" was read. README.md gives the cost of going across each row instead.

## Rules that must always hold
1. A cell takes eight bytes, and an ordinary double is stored as its own bits.
2. What I put in a cell comes out with the same kind and value, infinities and negative zero included.
3. A cell is exactly one kind. Every NaN becomes one reserved number, and never passes for a handle
   or anything else.
4. An integer that's too wide is refused, and an answer that's too wide becomes the nearest double.
   Neither is ever cut short or wrapped.
5. An error is never lost: if an operand or a cell in the range is an error, so is the answer.
6. Summing ten million mixed cells takes a fraction of a second.
7. Arithmetic and `sum` never give the NaN, a boolean or a string, and a sum is never negative zero.

## Other rules
- The sum of an empty range, or of one with only booleans and strings, is the integer 0.
- A number prints with the fewest digits that identify it, as in `0.30000000000000004`, `1e+21`,
  `-Infinity` and `NaN`. Both zeros print as `0`, and the integer 1 and the number 1.0 both as `1`.
- A boolean prints as `TRUE` or `FALSE`, and an error as its label. A string prints as `<string 3>`,
  since its text is in the caller's table.
