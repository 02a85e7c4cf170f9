# exactsum
A Stet package that adds floats (F64) and their products with no rounding until the end. The same
terms give the same bits, however they're ordered or split among machines. Quotients, square roots,
means, variances and deviations are rounded just once too.

Add it to a program with `stet add PATH/TO/THIS/FOLDER local/exactsum`.

```stet
import local/exactsum { Total }

fn main() {
  Console.print("{exactsum.sum([1e100, 1.0, -1e100])}")  // 1

  var here = Total.of([0.1, 0.2])
  here.add_product(1e200, 1e200)  // This is far too large for a float, but not for a total.

  var there = Total.new()
  there.subtract_product(1e200, 1e200)
  message = "{there}"  // A total's text has every digit.

  // You have to know that all of the message arrived, since a part of it can read as another total.
  here.merge(Total.parse(message) else panic("it's a total's own text"))
  Console.print("{here.round(:floor)} to {here.round(:ceiling)}")  // 0.3 to 0.30000000000000004
  Console.print("{here.to_floats()}")  // [0.30000000000000004, -2.7755575615628914e-17]
}
```

Text that's cut short can read as another value: 1234567 is `0x12d687`, and without its last byte
that's 77160. So if you send a total or a summary as bare text, you must know that all of it arrived.
Or send it as a field of a `Json` or `Bytes` record, which is refused if it's cut short.

demo/main.stet is a longer example, which `stet build demo/main.stet -o tmp/demo && tmp/demo` runs.

| Call | What it does |
|-|-|
| `sum(terms)`, `dot(left, right)` | Returns a sum or a dot product, rounded once. Each can also take a direction. |
| `Total.new()`, `Total.of(terms)` | Makes a total. |
| `add(x)`, `subtract(x)`, `add_all(terms)` | Adds or subtracts floats. |
| `add_product(a, b)`, `subtract_product(a, b)`, `add_dot(left, right)` | Adds or subtracts exact products. A dot product panics if its lists differ in size. |
| `merge(other)`, `subtract_total(other)` | Adds or subtracts another total. |
| `multiply(factor)` | Multiplies the total by a float, in place and with no rounding. |
| `shorten(count)` | Keeps that many binary digits, from the highest 1 in the total's absolute value, and drops the rest in place. So the total moves toward zero, and a count of 0 makes it zero. An infinite or NaN total doesn't change. |
| `compare(other)`, `==` | Compares exact values. `compare` gives -1, 0 or 1, or none for a NaN. |
| `round(direction)` | Returns a float, or fails with `Overflow` if that would be too large. The failure's `substitute` is the infinity or largest float that IEEE 754 would give. |
| `divided_by(divisor, direction)` | Returns the exact quotient of two totals, rounded once. It fails with `Undefined` if the divisor is zero. |
| `sqrt(direction)` | Returns the exact square root, rounded once. It fails with `Undefined` if the total is below zero. |
| `to_floats()` | Returns at most 40 floats that add up to exactly the total, largest first. It fails with `Overflow` as `round()` does, or with `Underflow` if products or factors left digits below 2^-1074. |
| `leading_floats(count)` | Returns the first few of those, and drops the other digits. |
| `is_finite()` | Says whether all the terms and factors were finite. |
| `"{total}"`, `Total.parse(text)` | Writes or reads exact text, such as `-0x1f.8`. A `Total` field in a `Json` or `Bytes` record is written that way too. |

A direction is a `Round`. The default is `:half_even`, the nearest float. `:floor` and `:ceiling` go
toward -∞ and +∞, while `:down` and `:up` go toward and away from zero. `:half_down` and `:half_up`
give the nearest float, with ties going toward and away from zero. Converting the result to an F32
rounds it a second time, which can miss the nearest F32.

Infinities and NaNs act as they do in float arithmetic: a total that has taken one is never finite
again, and rounds to its infinity or NaN without failing. An exact zero always rounds to +0.0, and
a finite total divided by an infinite one is +0.0 too. It's a total's value that is multiplied, and
not each term, so the total of 2 and -1 times infinity is infinity, and a zero total's is NaN.

## Summaries
A `Summary` holds a series' count, its exact sum and its exact sum of squares.

```stet
import local/exactsum { Summary }

fn main() {
  var here = Summary.of([1000000003.0, 1000000002.0])

  var there = Summary.new()
  there.add(1000000001.0)
  message = "{there}"

  // As with a total, you have to know that all of the message arrived.
  here.merge(Summary.parse(message) else panic("it's a summary's own text"))
  Console.print("{here.mean()} ± {here.sample_deviation()}")  // 1000000002 ± 1
}
```

| Call | What it does |
|-|-|
| `Summary.new()`, `Summary.of(values)` | Makes a summary. |
| `add(x)`, `add_all(values)`, `remove(x)` | Adds or removes values. A removal may come before its addition, so the count may be negative. |
| `merge(other)`, `subtract_summary(other)` | Adds or removes all of another summary's values. |
| `count`, `sum`, `sum_of_squares` | These read-only fields are a `big.Integer` and two totals. `count.to_int()` gives an Int, or none if it doesn't fit. `==` compares all three. |
| `mean(direction)` | Returns the mean, or the sum's infinity or NaN. |
| `population_variance(direction)`, `sample_variance(direction)` | Returns the variance over n or n − 1, or NaN if either total isn't finite. |
| `population_deviation(direction)`, `sample_deviation(direction)` | Returns the root of that exact variance. |
| `"{summary}"`, `Summary.parse(text)` | Writes or reads the three parts, such as `2 0x4 0xa`. JSON and bytes carry that text too. Totals with digits below 2^-2148, which only `multiply` can leave, are refused. |

A figure fails with `Undefined` if the count is below 1, or below 2 for a sample's. A variance or a
deviation also does if the exact variance is negative, as after removing a value that was never added.
The failure's case and its message say which. Every figure, quotient and root takes a direction and
fails with `Overflow` as `round` does. Removing an infinity or a NaN doesn't undo adding it.

## Speed
A total of floats and products takes about a kilobyte, and making and rounding one takes about 200 ns.
These are the nanoseconds for each of ten million terms in bench/main.stet, on one core of a Xeon
server, where a plain float loop takes 1.3.

| | Terms of similar size | Terms spread over 2^900 |
|-|-:|-:|
| `sum`, `add_all` | 1.7 | 2.2 |
| `dot`, `add_dot` | 3.2 | 5.4 |
| `add` | 6 | 6 |
| `add_product` | 12 | 12 |

A summary's `add_all` costs what `sum` and `dot` do together, and its `add` takes about 40 ns.

`multiply` takes under a microsecond at first, but it keeps every digit. A factor such as 1.005 adds
13 characters to the total's text, and each call takes time in proportion to the total's length. A
thousand such calls in a row take 4 ms, ten thousand 0.3 s and a hundred thousand 25 s. If you don't
need all those digits, call `total.shorten(128)` now and then. That works on a total of any size, and
loses less than one part in 2^127 each time. After shortening, the order of the terms can matter. No
other call shortens a total.

A moving average of 300,000 readings, shortened after each, takes half a second. But the zeros between
a total's digits and the point still count toward its length, so one that's far outside the floats'
range is slower: 300,000 factors of 0.1, shortened after each 100, take about 3 s.

`Total.parse` and `Summary.parse` take text of any length. A total that has merged a huge one is slow
until that's subtracted again, and a summary's huge count or variance takes more than linear time. So
limit the size of text from a source that you don't trust: 1,100 bytes is enough for a total, and 1,700
for a summary. Both limits are for fewer than 2^64 additions and removals, with no multiplying.

## What's proved
For totals, whether their terms come one at a time, in lists of any length or from other totals:
- A finite total is exactly the sum of its floats and products, until it's multiplied or shortened.
- A total is finite exactly when all of its terms are. It's NaN if a term is NaN or zero times an
  infinity, or if it has infinities of both signs. Otherwise it's the infinity that it has.
- The same terms give equal totals in any order or grouping, even with infinities and NaNs, and equal
  totals round to the same bits.
- Adding a finite term and subtracting it restores the total.
- `round`, `sum` and `dot` give the correctly rounded float in each of the seven directions. They fail
  exactly when that's too large, with IEEE 754's result as the `substitute`.
- `:floor` and `:ceiling` enclose the total, no float is nearer than the default result, and a total
  within the floats' range never overflows.
- `compare` and `==` go by exact values. `compare` treats infinities and NaNs as floats do.
- `to_floats` gives at most 40 floats that add up to exactly a finite total. None is zero, and each is
  the nearest to what's left. It fails with `Overflow` exactly when `round()` does, and otherwise with
  `Underflow` exactly when the total has digits below 2^-1074.
- `leading_floats` picks a finite total's floats in the same way, and stops short of its count only if
  what's left rounds to zero. So a total that rounds to zero gives an empty list, and doesn't fail.
- A total's text is worth exactly the total and reads back as an equal one, and equal totals have the
  same text.
- `Total.parse` reads `inf`, `-inf`, `nan` and hexadecimal such as `-0x1f.8`, with no rounding, and
  nothing else. It refuses an exponent.
- Adding zeros to the end of the digits after the point never changes whether a total's text is read,
  or what it's worth.

For `multiply`:
- A finite total times a finite factor is exactly their product, however large or small. So it's zero
  only if one of them is.
- If the total or the factor isn't finite, the result is the infinity or NaN that NOTES.md gives.
- Multiplying a total of floats by a finite factor gives the same total as adding up each float's
  product with it, even if some of the floats aren't finite.
- Multiplying by 1 changes no total, and multiplying by -1 gives what subtracting it from zero gives.
- A multiplied total is added to, merged, compared, rounded, divided, rooted, written and read as
  exactly as any other.

For `shorten`:
- A finite total keeps exactly its leading digits. One that has no more than the count stays as it is,
  and a count of 0 gives zero. An infinite or NaN total doesn't change.
- For a count n of 1 or more, a finite, nonzero total keeps its sign, never moves away from zero, and
  loses less than one part in 2^(n−1).
- Equal totals shorten to equal totals.

For quotients, roots and summaries:
- `divided_by`, `sqrt` and a summary's five figures give the exact value, correctly rounded in each of
  the seven directions. They overflow exactly when that's too large, with IEEE 754's `substitute`, and
  are undefined, infinite or NaN in just the cases that NOTES.md gives.
- A summary's three parts are exact after every call. The same additions and removals give equal
  summaries in any order or grouping, and equal summaries have the same text and figures.
- `:floor` and `:ceiling` enclose a mean and a total's root.
- The variance of a list of values is never negative.
- Adding a finite value and removing it restores the summary.
- A summary's text reads back as an equal one. `Summary.parse` accepts any count with any two totals
  whose values have no digits below 2^-2148, however they're padded. It reads their exact values, and
  accepts nothing else.

No call panics, for any input, except in these cases:
- Memory runs out.
- A dot product's lists differ in size, which is checked on every call.
- A negative number is passed as a count, which its type doesn't allow.
- The stack runs out in a variance or a deviation, or in writing or parsing a summary. Those recurse
  on halves of a large number, and the proofs assume that there's stack for that. If your function
  calls one and says `claim never panics`, add `except ["deep recursion"]`.

meaning.stet says what floats, lists and text are worth and what rounding means, and proved.stet and
its parts have the laws. The proofs rely on the claims of Stet's `big` package and standard library.

## What's only tested
- That a program which says `must not panic` can use every call. test/importer.sh proves one such
  program. Yours has to show that a dot product's lists have the same size, and that a count isn't
  negative.
- That JSON and bytes carry a total or a summary, and refuse a record that's cut short. The proofs
  stop at the text that they write and read.
- That quotients, roots and figures default to the nearest float, and what the failures' messages say.
- How quick calls are after shortening, or after a huge total is subtracted again. What's proved is
  that the digits from 2^-2148 up take at most one word more than they need, or than a new total has.
- That text is written in lower case, with no zeros to spare, and fits the size limits above.
- That lists whose terms are of similar size are added by the fastest method. If they weren't, the
  answers would be the same.
