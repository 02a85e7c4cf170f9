# Reviews
The owner has since decided on every point below. Points 1, 2, 6 and 8 of the first review and points
1 and 2 of the second led to changes, which README.md describes. The rest stay as built, and so does
the refusal in point 8 of a summary whose totals have digits below 2^-2148.

## 2027-01-07, at eb61ff7
**No bug found.**

### What was tried
All of it ran in programs that add the package as a user would.
- 10,000 random runs of up to 39 calls on totals and summaries, beside Python's exact fractions. All
  2.5 million answers agreed. They covered the seven directions and the default, exact ties and ties
  broken by a digit as small as 2^-9000, both ends of the floats' range, infinities and NaNs, list
  sizes around 32, 512 and 4,000, merging a value with itself, JSON and bytes, and damaged text.
- Totals of ten million digits, summaries with a million-digit count, and a dot product of five million
  of the largest significands. Nothing panicked, and no call took over 0.2 s.
- README.md's two examples, and its time for 100,000 multiplications (26 s here).
- Changing a summary's `sum` from outside, and using a total as a set's key. Neither compiles.
- A program that says `must not panic`, with `claim never panics` on each of 24 calls. Only a
  variance, and writing or parsing a summary, needed the exception for deep recursion.

### For the owner to decide
None of these breaks a rule, but each could hurt a user. The worst is first.
1. **README.md's advice for a long total can turn it into zero.** It says to start again now and then
   from `Total.of(total.leading_floats(2))`. Multiply 1 by 0.1 400 times, starting again after each
   100, and then by 10 400 times. That gives 0 with no failure, where the total that's left alone gives
   1.0000000000000222. A product of many probabilities would meet this. Should the advice say that it's
   only for totals within the floats' range?
2. **README.md's 1,100 bytes is too small a limit for a summary.** It gives that size for a total's
   text, and then says "The same goes for `Summary.parse`". The summary of the largest float and 5e-324
   has a text of 1,583 bytes.
3. **A summary never recovers from a NaN or an infinity.** Remove the NaN from the summary of 1, 2, 3
   and NaN, and its mean is still NaN. So one bad reading spoils a sliding window for good.
4. **Removing a value that was never added usually goes unnoticed.** The summary of 1, 5 and 9, less 4,
   has a mean of 5.5 and a sample variance of 30.5. Only a negative variance is refused.
5. **Long runs of factors take quadratic time,** and very small or large factors cost far more than
   README.md's example. 10,000 factors of 1e-300 take 7 s, against 0.2 s for 1.005.
6. **One huge text leaves a total slow, even once it's subtracted again.** After merging and subtracting
   a 10 MB total, rounding a total of about 100 takes 5 ms, where README.md gives 200 ns.
7. **Rounding to an F32 can miss.** The sum of 1, 2^-24 and 2^-80, converted to an F32, is 1, though the
   nearest F32 is the next one up. No call rounds straight to an F32.
8. **Some exact texts are refused,** as NOTES.md's open questions say. `0x1.8` padded with zeros to 538
   places isn't read, and `Summary.parse` refuses a sum of 1 that was multiplied by 1.1 43 times.

## 2027-01-07, at 88d5f25
**No bug found.** This looked where the review above didn't.

### What was tried
- **Other builds.** 3,200 random states, with lists built for the edges of the vector code, beside
  Python's exact fractions. All 198,000 answers agreed in each of nine builds: plain, `--dev`, `--min`,
  `--no-avx512`, a release, a JavaScript program, and libraries for JavaScript, Wasm and Python. They
  also agreed when the Python host had changed the processor's rounding mode or flushed subnormals to
  zero. Builds for ARM and RISC-V compile but weren't run, and macOS and Windows weren't tried.
- **Several cores.** Four million values, split four ways and merged in any order, and one summary read
  by many tasks at once.
- **Importers' releases,** with `must terminate`, and with `must not panic` on JSON and bytes. An
  importer can also prove its own claims about undoing and order, and `stet prove deps` passes.
- **Other places to keep a total:** CSV records, optional fields and constants made at build time.
- **Long use.** A million steps of a sliding window, a million factors that cancel, sorting 100,000
  totals with many ties, and ten million zeros, subnormals or NaNs. All were quick. So was the variance
  of a 30 MB summary, and a count of ten million digits is read and written in 3 s.
- **The ticket's "other calls keep their speed".** No call in bench/main.stet is more than 10% slower
  than it was before `multiply` was added.

### For the owner to decide
None of these breaks a rule, and the eight above are still open. The worst is first.
1. **A text that's cut short is read as another value, with no warning.** The total 1,234,567 is
   `0x12d687`, and without its last byte that reads as 77,160. The summary of 19.99, 5.01 and 0.35 has
   a sample variance of 105.3076, and of 104.89625 if its text is cut just before the last point.
   Decimal numbers have the same weakness, but README.md's examples send the bare text as a message.
   Should it say that the caller has to know that all of it arrived?
2. **A moving average takes minutes.** This is item 5 above, in an everyday use. With `multiply(0.9)`
   and `add_product(0.1, x)` for each reading, 10,000 readings take 0.1 s, and 300,000 take 129 s.
   README.md warns of the growth, and no call drops the far digits of a total in place.
3. **An older version of the package refuses an ordinary multiplied total.** This is NOTES.md's first
   open question. It only takes 43 factors of 1.005, and then `Total.parse` at 60036ae gives none for
   the text. README.md doesn't say that the machines which read have to be upgraded first.
4. **`to_floats` stops working after a few factors.** 1 times 1.005, 22 times over, is about 1.116, and
   fails with `Underflow`. README.md allows that and `leading_floats` still works, but a caller who
   saves totals as floats would first meet it in the second year of a monthly rate.
