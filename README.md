# cells
This Stet package is for a spreadsheet engine that has too many cells to keep a type tag beside each
one. Its `Cell` holds a number, an integer, a boolean, an error code, a handle to a string, or a blank,
in just eight bytes. A double is stored as its own bits, and the other kinds live in the unused patterns
of a NaN.

You can do arithmetic on cells, sum and summarize a range of them, and save them as bytes. Errors are
passed along as they are in a spreadsheet. Your engine keeps the grid, the formulas and the strings' text.

## Using it
In your program's folder, run `stet add PATH_TO_THIS_FOLDER sheet/cells`. Then put this in its main file,
and run it with `stet run`. The comments show the three lines that it prints.

```stet
import sheet/cells { Cell }

fn main() {
  price = Cell.from_number(2.5)
  quantity = Cell.from_integer(4)  // This fails with TooWide if the integer doesn't fit.
  amount = price.multiply(quantity)
  Console.print("{cells.sum([amount, quantity, Cell.from_string(0)])}")  // 14

  column = [price, Cell.blank(), quantity]
  Console.print("{cells.minimum(column)} {cells.average(column)}")  // 2.5 3.25

  broken = amount.divide(Cell.from_integer(0))
  match cells.sum([amount, broken]).unpack() {
    :error(code) => Console.print(code.label)  // #DIV/0!
    else => Console.print("no error")
  }
}
```

demo/main.stet is a small order sheet with its own string table, a blank and the five summaries.
To see it, run `stet run demo/main.stet` in this folder. If you're going to change the package, start
with AGENTS.md and NOTES.md.

## Kinds
| Kind | Holds | Make | Check | Unpack |
|-|-|-|-|-|
| number | any F64 | `Cell.from_number` | `is_number` | `as_number` |
| integer | up to ±(2^50 − 1), so any of 15 digits | `Cell.from_integer` | `is_integer` | `as_integer` |
| boolean | a Bool | `Cell.from_boolean` | `is_boolean` | `as_boolean` |
| string | a `StringHandle`, a u32 position in your string table | `Cell.from_string` | `is_string` | `as_string` |
| error | an `ErrorCode`: #NULL!, #DIV/0!, #VALUE!, #REF!, #NAME?, #NUM! or #N/A | `Cell.from_error` | `is_error` | `as_error` |
| blank | nothing, and prints as empty text | `Cell.blank` | `is_blank` | `unpack` gives `:blank` |

Each check is one comparison, after a mask for a boolean, a string or an error. An `as_` method returns
none for any other kind. `kind()` names the kind, `unpack()` gives a `Value` to match on, and
`Cell.pack` undoes that. `bits` is the raw u64, whose layout is at the top of layout.stet.

Only `from_integer` and `cells.load` fail in a way that you can catch. `Value.integer(n)` and
`StringHandle(n)` panic in your code if `n` is out of range, so check outside input first, as with
`cells.Integer.of(n)`.

`==` compares kind and bits, so the NaN equals itself, 0.0 differs from -0.0, and the integer 1
differs from the number 1.0. A blank equals only itself.

## Arithmetic
For `add`, `subtract`, `multiply`, `divide` and `negate`, the first rule that applies gives the answer.
1. An operand that's an error is passed along, the left one first.
2. A string gives #VALUE!.
3. Dividing by zero gives #DIV/0!.
4. Integers give the exact integer if it fits, except in `divide`. A boolean counts as 0 or 1, and
   a blank as 0.
5. Anything else gives the nearest double, which may be infinite, or #NUM! in place of a NaN.

`cells.sum(range)` skips blanks, booleans and strings, as SUM does, and returns the range's first error
if it has one. Integers are added exactly, and if there are no numbers and the total fits, it's an
integer. Otherwise the numbers are added from first to last and then the integers' total, each step
rounding as doubles do. A NaN total gives #NUM!.

## Summaries
Each takes a range and gives a cell. Here a *value* is a number or an integer.

| Summary | Call | Gives | With no values |
|-|-|-|-|
| COUNT | `cells.count` | how many values there are, the NaN included, as an integer | 0 |
| COUNTA | `cells.counta` | how many cells aren't blank, errors included, as an integer | the same count |
| MIN | `cells.minimum` | the cell with the smallest value | 0 |
| MAX | `cells.maximum` | the cell with the largest value | 0 |
| AVERAGE | `cells.average` | the sum divided by COUNT, as a number | #DIV/0! |

- The two counts never give an error. The other three give the range's first error if it has one, and
  failing that, #NUM! if it has a NaN.
- MIN and MAX give the winning cell itself, with its own kind. The first wins a tie: the integer 1 ties
  with 1.0, and all zeros tie.
- AVERAGE gives #NUM! if the sum does, or if the sum is infinite though no value is. If rounding puts
  the quotient below MIN or above MAX, it gives that end, so three cells of 0.1 average to 0.1.

## Saving and loading
```stet
import sheet/cells { Cell }

fn main() {
  price = Cell.from_number(2.5)
  column = [price, Cell.from_integer(4), Cell.blank()]
  bytes = cells.save(column)  // These 24 bytes are yours to write to a file.
  loaded = cells.load(bytes)
  Console.print("{cells.sum(loaded)} {Cell.from_bits(price.bits)}")  // 6.5 2.5

  _ = cells.load(bytes[..7]) catch problem {
    Console.print("cut off after {problem.byte_count} bytes")  // cut off after 7 bytes
  }
}
```

- `Cell.from_bits(bits)` gives the cell with those 64 bits, and never fails. The only bits that no cell
  has are stray NaNs, such as `fff8_0000_0000_0000`, and those become the one reserved NaN,
  `7ff8_0000_0000_0000`.
- `cells.save(range)` gives each cell's eight bytes in order, lowest first on every machine, with no
  header.
- `cells.load(bytes)` loads each eight as `from_bits` does. They may be any part of a longer run, such as
  `file[3..]`. If their number isn't a multiple of eight, it fails with `CutOff`, whose `byte_count` is
  that number.

The file and the string table are yours to save.

## Limits
The package gives no warning when you meet one of these.

- **A sum can lose a small number.** It adds the integers' total last, so it can round differently from
  a chain of `add`. The integer 999999999999999 and the numbers -999999999999999.0 and 0.05 sum to 0.0.
  The chain gives 0.05, and so does `sum` if the first cell is a number.
- **Finite numbers can overflow to infinity,** which isn't an error. 1e308 × 10 is infinity, and so is
  the sum of [1e308, 1e308, -1e308, -1e308], whose AVERAGE is #NUM!.
- **Sorting a range can change its sum and its AVERAGE,** even into an error. [-infinity, 1e308, 1e308]
  averages to -infinity, but [1e308, 1e308, -infinity] to #NUM!.
- **Past 2^53, an answer from integers can lose its last digits.** 999999999999999 × 11 is the number
  10999999999999988.0, which prints like an integer. The true product ends in 9.
- **Loading doesn't check your file.** It can't tell that whole cells are missing or changed, or that a
  handle is outside your table, so check those yourself.
- **Bits that no cell has are lost on loading.** They become the NaN, which COUNT counts and `save`
  writes as `7ff8_0000_0000_0000`. So if a later version adds a kind or an error code, opening and saving
  its sheet with this version loses those cells.
- **`load` and `from_bits` aren't for another program's doubles,** whose NaNs may have the bits of another
  kind. The NaN `ffff_ffff_e000_0000` loads as the integer 1125899369971712, and `sum` adds it in. Use
  `from_number` for those doubles.
- **The eight bytes and the times aren't promised in a build for JavaScript.** On Node 22, a cell took
  about 52 bytes of memory, loading ten million took about 2.6 s, and loading 90 million filled the
  default heap, which ends the process. A saved cell still takes eight bytes.

## Speed
bench/sheet.stet makes 30 columns of a million rows, and then recalculates 30 formula columns from
them 20 times. To time it, run `stet build bench/sheet.stet -o tmp/sheet && tmp/sheet`, and for the last
column, `tmp/sheet 1000000 20 30`. These times are the best of five on one core of a shared Xeon
server, where they vary by a fifth or more between runs.

| Part | With no blanks | With 30% of the inputs blank |
|-|-|-|
| Making the sheet | 0.22 s | 0.34 s |
| Filling the formula columns | 1.3 s | 1.5 s |
| Summing all 60 columns whole | 0.56 s | 0.60 s |
| Summing them as subtotals of 2 to 100 rows | 0.88 s | 1.1 s |
| Reading every cell back | 3.5 s | 5.6 s |
| In all | 6.5 s | 9.1 s |

Its memory peaks at 471 MiB, of which the cells themselves are 458 MiB. Arithmetic, the sum and the
summaries allocate nothing, and start no threads.

The next times are for ten million cells of mixed kinds in random order, of which a fifth are blank. To
get yours, run `stet build timed/ten_million.stet -o tmp/ten_million && tmp/ten_million`, and read
the lines for "mixed cells with gaps".

| SUM | COUNT | COUNTA | MIN | MAX | AVERAGE | `save` | `load` |
|-|-|-|-|-|-|-|-|
| 8 ms | 11 ms | 8 ms | 22 ms | 22 ms | 65 ms | 21 ms | 30 ms |

The times for `save` and `load` include allocating the 80 MB that each returns, but no file.

- **Fill one column at a time.** A loop such as `out[row] = a[row].add(b[row])` becomes vector code,
  and takes about 2 ns a cell whatever the kinds are, blanks included. Filling all 30 columns of each
  row in turn took about 20 ns a cell.
- **On x86-64, that loop needs AVX2.** Without it the loop goes a cell at a time, and takes about
  three times as long.
- **Use `sum` for a total.** It takes about 1 ns a cell. A chain of `total = total.add(cell)` can't
  use vectors, and takes 3 to 10 ns a cell.
- **In a sum, a blank costs what the integer 0 does.** That only shows in short subtotals of numbers,
  where either one takes the time from about 0.6 to 0.9 ns a cell.
- **Reading is slowest where the kinds are in random order,** at about 8 ns a cell against 1 ns,
  because the processor can't predict the caller's branch on the kind.

## What's proved
- Every value comes out with the kind and value that went in, infinities and negative zero included,
  whether it goes in by `pack` or a `from_` function, and comes out by `unpack` or an `as_` method.
- Every cell is exactly one kind, and no value has two different cells.
- Every NaN becomes the number `7ff8_0000_0000_0000`, and every other double is stored as its own bits.
- `from_integer` refuses exactly the integers outside the range.
- The five operations follow all five rules under Arithmetic, whatever cells they're given. So adding,
  subtracting or multiplying integers gives the exact integer whenever it fits, and otherwise a number.
- In each of them, a blank gives exactly what the integer 0 gives in its place.
- `sum` gives the answer that Arithmetic describes, to the last bit, for a range of any size. So it
  gives the first error, counts each cell exactly once, and never wraps the integers' total.
- The five summaries give the answers that Summaries describes, to the last bit, for any range.
- Where a range has values, and no error or NaN, MIN and MAX are cells of that range, no value lies
  outside them, and an AVERAGE that isn't an error lies between them, ends included.
- Two ranges that differ only in their blanks have the same sum and summaries, to the last bit.
- No operation, sum or summary gives the NaN, a blank, a boolean or a string, and a sum is never
  negative zero.
- Any cell or range that's saved loads again exactly as it was, in the same version of this package.
- `from_bits` keeps the bits that it's given, except that a stray NaN becomes the reserved one.
- `save` gives each cell's eight bytes in order, lowest first, and nothing else.
- `load` gives one cell for each eight bytes, as `from_bits` would. It fails exactly when the number of
  bytes isn't a multiple of eight, and the failure gives that number.
- Nothing in the package panics, whatever bytes it loads. Arithmetic, `sum` and the summaries allocate
  nothing, and `sum`, the summaries, `save` and `load` always finish.

The claims are at the top of each function, in words that rules.stet defines. Those that compare two
calls stand alone or in a `pub proof fn`. The lemmas are in proofs/.

### Where the proofs stop
- The sum and AVERAGE are proved to add in the order that Arithmetic gives, not to be near the true
  answer. Limits shows how far off they can be.
- Which bits stand for each integer, boolean, string, error and the blank is only tested. A file that's
  saved by one version of this package and loaded by another relies on that.
- "The nearest double" is proved to be what one operation on doubles, or one conversion to a double,
  gives from the exact operands. That such a step rounds to the nearest is the language's promise.
  Tests compare wide products with 128-bit arithmetic, and check totals of up to 69 bits that lie at
  or beside the midpoint of two doubles.
- MIN and MAX are proved to compare an integer as the double that it converts to. That this is exact
  for every integer in a cell is the language's promise too.
- That nothing is allocated is checked in this package's own native code, and not for JavaScript. To
  have it checked in your program, put `claim never allocates` on the function that calls it.
- `save` and `load` need as much memory again as their input, and running out of it isn't covered.
- The proofs are about the source. The vector code that the compiler makes from it is only tested.

## What's only tested
- A built program's vector loops give the answers of the plain versions in tests/plain.stet.
  test/edge_columns.stet puts infinities, NaNs, both zeros, every other kind and integers near the
  range's ends in every lane, and loads edge bits at every alignment. On x86-64 it's run again as
  a processor without AVX2 would run it.
  Only the machine that the tests are on is covered, so run them on any other kind that you use.
- The benchmark's full sheet keeps its answers, which are compared with a recorded digest.
- A cell takes eight bytes, each kind keeps its bits, and each prints as it should, including each
  error's label.
- A caller's loop down a column becomes vector code for AVX2, in each of the five operations.
- A long formula fills a column in at most twice the time that its operations take one at a time, with
  the same answers. timed/long_formulas.stet tries all 125 chains of three operations, and one each
  of four, five and six, on integers, numbers and mixed cells.
- The sum, each summary, `save` and `load` take under a second of processor time on ten million cells.
  Each also has a tighter limit, which is measured against a fixed loop so that a busy machine passes.
  The sum of mixed cells fails it at about five times its usual time, and AVERAGE at just under twice.
  No test checks the other times under Speed.

To check all of this, run `stet prove --thorough` and then `stet test --thorough --scripts`.
