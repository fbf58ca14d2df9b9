# Reviews

## 2027-01-06, at 4ea1e04
**No bug found.**

### What I tried
All through a separate program that added the package with `stet add`.
- **Against a model in Python,** bit for bit. Everything agreed in an optimized build, in one without
  AVX2 and in a development build. The single operations and the ranges agreed in JavaScript and Wasm too.
  - 114 formulas on 100,003 rows: each operation alone, in pairs, and with a constant on either side. The
    cells were of every kind, with stray NaNs, and answers beside 2^50, 2^53, 2^63 and 2^64.
  - The sum and the five summaries of 60,400 ranges of 0 to about 20,000 cells, with many ties, both
    zeros, runs of one kind, and errors, NaNs and infinities at a block's ends.
- **Saving and loading:** every length from 0 to 32 bytes, and bytes after a header of three.
- **Size:** ten million blanks, zeros, ties, NaNs, subnormals and ever new extremes. The slowest call took
  0.29 s. 600 million of the widest integer summed, averaged, saved and loaded correctly.
- **Misuse:** integers just past the range and at Int's ends are refused. Building a `Cell` from raw bits
  with braces, or assigning to `bits`, doesn't compile.
- README.md's two examples and the demo print what they should.

Nothing was run on arm64.

### For the owner to decide
README.md or NOTES.md gives each of these rules, so they aren't counted as bugs, but each could hurt a user.
1. **Should a sum lose a small number when an integer and a number cancel?** The integer 999999999999999
   and the numbers -999999999999999.0 and 0.05 sum to 0.0. A chain of `add` gives 0.05, and so does `sum`
   if the first cell is a number, which prints the same. At an everyday size, the integer 1000000000,
   -1e9 and 0.01 sum to 0.009999990463256836.
2. **Should bits that no cell has be changed silently on loading?** `fff3000000000007` (an eighth error
   code) and `fff5000000000000` (a new kind) load as the NaN and save again as `7ff8000000000000`.
   `is_error` is false, COUNT counts the cell, and the sum is #NUM!. So if a later version adds a code or
   a kind, opening and saving its sheet with this one loses those cells. The ticket says that the bits
   are kept, and SPEC.md allows only one NaN. This is NOTES.md's open question.
3. **Should finite numbers overflow to infinity, with no error?** 1e308 × 10 is Infinity, and so is the
   sum of [1e308, 1e308, -1e308, -1e308], whose true total is 0. AVERAGE gives #NUM! there, and for
   [1e308, 1e308].
4. **Should a product of integers lose digits, with no error?** 999999999999999 × 11 is the number
   10999999999999988, which prints like an integer. The true product ends in 9.
5. **Is it enough that the engine checks its own file?** Four saved cells that are cut after 24 bytes load
   as three, and eight bytes of `ff` load as the integer 1125899906842623. The ticket's format has nothing
   by which to tell.

### What's called proved
I read each sentence against its claims, and tried seven slips in a scratch copy. The prover refused a
panic in either printing function or in `count`, and a `counta` that refuses one size. Three slips passed
every proof, and are left to the tests: swapping the tags of strings and errors, swapping two error codes,
and putting the wrong integer in `TooWide`. The first two would make an earlier version's files load
wrongly, so README.md now says that the round trip is proved within one version. It also says that a sum
that's proved "to the last bit" may still be far from the true total.

## 2027-01-06, second review, at 863cf4e
**No bug found.** I looked where the review above didn't.

### What I tried
Answers were compared bit for bit with a new model in Python, unless a line says otherwise.
- **Other shapes of caller:** 61 of them, in an optimized build, one without AVX2 and a development
  build. They had columns that read their own cells 0 to 19 rows away, reversed, strided and conditional
  fills, summaries written back into their range, cells inside records, optionals and variants, and 16
  tasks that read one column.
- **Printing:** 333,909 cells, with every power of two and of ten and their neighbors, in native code,
  JavaScript and Wasm. I read both failures' messages, and the numbers in them are right.
- **Constants:** 14,292 answers that the compiler worked out at build time.
- **A host in C:** 30,445 operations in each of six floating-point modes: the four roundings, subnormals
  flushed to zero, and traps on. Signaling NaNs fold. Every length from 0 to 4,096 bytes loads or is
  refused as it should be, when it ends at an unreadable page.
- **Saving and loading in JavaScript and Wasm:** 1,960 patterns around every tag, at all eight alignments,
  and ten million mixed cells.
- **Earlier versions:** every error code, both booleans, the last handle, the NaN, 0 and the integers at
  the range's ends have the bits that they had at cfb7271, 3cbc6d6 and 52e4611.
- **Speed:** 50 formulas of 3 to 20 operations, with brackets and constants, gave the answers of their
  steps in at most 1.3 times as long. Blanks cost what zeros do, within the machine's noise.
- **Shipping:** `stet release` passes for the package, and for a caller with `must not panic` and
  `claim never allocates`. So does that caller's `stet prove deps`.
- **Misuse:** forging a cell by `..`, `replace` or an editing pattern doesn't compile.

Again, nothing was run on arm64.

### For the owner to decide
These follow on from the five above. README.md or NOTES.md names a gap near each.
6. **Do the rules on size and speed apply to a build for JavaScript?** If they do, this is a bug. With
   `--lib js` on Node 22 the answers are right, but a loaded cell takes about 52 bytes, where NOTES.md's
   rule 1 says eight. On ten million mixed cells, `load` takes 2.4 to 2.8 s and AVERAGE 1.0 to 1.3 s,
   where rules 13 and 6 say a fraction of a second. Loading nine such columns, 720 MB as saved, fills
   Node's default 4 GB heap and ends the process. With `--lib wasm` all nine fit in 893 MiB, `load` takes
   0.15 s and AVERAGE 0.12 s. I didn't count it, since the package exports nothing to JavaScript, and I
   had to write a wrapper. But README.md's only warning about JavaScript is that allocation isn't checked.
7. **Is a warning enough for doubles that another program wrote?** A file of plain doubles loads as the
   right numbers until it has a negative NaN with a payload. The NaN `ffffffffe0000000`, which is a 32-bit
   float of all ones once it's widened, loads as the integer 1125899369971712, and `sum` adds it in. By
   `from_number`, which README.md says to use, the sum is #NUM!. The ticket asks for those bits to load so.
8. **Should sorting a range be able to turn its AVERAGE into an error?** [-infinity, 1e308, 1e308]
   averages to -Infinity, and the same cells from largest to smallest give #NUM!, as NOTES.md says.
