# exactsum
Float addition rounds at every step, so a sum changes with the order of its terms, and work that's
split among machines gives a different answer for each split. This Stet package adds floats (F64) and
their products exactly, and rounds only once, at the end. The same terms then give the same bits in any
order or grouping. It also gives quotients, square roots, means and variances that are rounded once.

## Adding floats
Add the package to a program with `stet add PATH/TO/THIS/FOLDER local/exactsum`. For a single list,
call `sum` or `dot`. For work that comes in shares, keep a `Total` for each share and merge them.

```stet
import local/exactsum { Total }

fn main() {
  Console.print("{exactsum.sum([1e100, 1.0, -1e100])}")  // 1

  var here = Total.of([1e100, 0.1])
  var there = Total.new()
  there.add(0.2)
  there.subtract(1e100)

  here.merge(there)
  Console.print("{here.round()}")        // 0.30000000000000004
  Console.print("{here.round(:floor)}")  // 0.3
}
```

To send a total to another machine, put it in a field of a `Json` or `Bytes` record, which carries
every digit. demo/main.stet is a longer example, which `stet run demo/main.stet` runs.

| Call | What it does |
|-|-|
| `sum(terms)`, `dot(left, right)` | Returns a sum or a dot product, with no need for a total. |
| `Total.new()`, `Total.of(terms)` | Makes a total. |
| `add`, `subtract`, `add_all` | Adds or subtracts floats. |
| `add_product`, `subtract_product`, `add_dot` | Adds or subtracts exact products. |
| `merge`, `subtract_total` | Adds or subtracts another total. |
| `multiply(factor)` | Multiplies the total by a float, with no rounding. |
| `shorten(count)` | Keeps that many leading binary digits, and drops the rest, so the total moves toward zero. |
| `round()`, `divided_by(divisor)`, `sqrt()` | Returns the total, its quotient by another or its square root, as a float. |
| `to_floats()` | Returns at most 40 floats that add up to exactly the total, largest first. |
| `leading_floats(count)` | Returns the first few of those, and drops the other digits. |
| `compare(other)`, `==` | Compares exact values. `compare` gives -1, 0 or 1, or none for a NaN. |
| `is_finite()` | Says whether all the terms and factors were finite. |
| `"{total}"`, `Total.parse(text)` | Writes or reads exact text, such as `-0x1f.8`. |

A call that returns one float can take a direction, which is a `Round`. The default is `:half_even`, the
nearest float with ties to even. `:floor` and `:ceiling` go toward -∞ and +∞, and `:down` and `:up` go
toward and away from zero. `:half_down` and `:half_up` give the nearest float, with ties toward and away
from zero.

A call can fail in three ways:
- `Overflow` means that the result is too large for a float. Its `substitute` is the infinity or the
  largest float that IEEE 754 would give.
- `Underflow` means that `to_floats` met digits below 2^-1074, which no float can carry.
- `Undefined` means that there's no result, as for a zero divisor or the root of a negative total.

## Means and variances
A `Summary` holds a series' `count`, its exact `sum` and its exact `sum_of_squares`. Those fields are
read-only, and `==` compares all three. The count is a `big.Integer`, which has `to_int()`.

```stet
import local/exactsum { Summary }

fn main() {
  var readings = Summary.of([1000000003.0, 1000000002.0])
  readings.add(1000000001.0)
  Console.print("{readings.mean()} ± {readings.sample_deviation()}")  // 1000000002 ± 1
}
```

`Summary.new()` makes an empty one, and `add`, `add_all`, `remove`, `merge` and `subtract_summary` change
it. You send it as you would a total, and `Summary.parse` reads its text, such as `2 0x4 0xa`.

Its five figures are `mean`, `population_variance`, `sample_variance`, `population_deviation` and
`sample_deviation`. A figure is `Undefined` if the count is below 1, or below 2 for a sample's. A
variance or a deviation also is if the exact variance is negative.

## Warnings and limits
- **One NaN or infinity spoils a sliding window's summary for good.** They act as they do in float
  arithmetic, so taking one out doesn't undo adding it. A total that has taken one is never finite again,
  and rounds to its infinity or NaN without failing. If your values can be bad, test them first.
- **Removing a value that was never added usually goes unnoticed.** A removal may come before its
  addition, so it's never refused, and the count may be negative. The summary of 1, 5 and 9, less 4,
  just has a mean of 5.5.
- **Text that's cut short can read as another value.** 1234567 is `0x12d687`, and without its last byte
  that's 77160. If you send a total or a summary as bare text, you must know that all of it arrived. A
  `Json` or `Bytes` record is refused if it's cut short.
- **Limit the size of text that you don't trust.** Any length is read, a total that has merged a huge
  one is slow until that's subtracted again, and a summary's huge count or variance takes more than
  linear time. Allow 1,100 bytes for a total and 1,700 for a summary. Those are enough for fewer than
  2^64 additions and removals, with no multiplying.
- **Multiplying makes a total longer and slower,** since it keeps every digit. A thousand factors of
  1.005 take 4 ms, but a hundred thousand take 25 s. Call `shorten(128)` now and then, which loses less
  than one part in 2^127 at any size. After shortening, the order of the terms can matter.
- **`to_floats` can fail after about twenty factors, unless the total is shortened.** The 22nd factor of
  1.005 leaves digits that are too small for a float. `leading_floats` still works.
- **A total far outside the floats' range is slow even when it's shortened.** Totals have no exponent,
  so the zeros between the digits and the point take time too. 300,000 factors of 0.1, shortened after
  each 100, take about 3 s.
- **A summary can't hold digits below 2^-2148,** as a multiplied total can, so `Summary.parse` refuses
  them.
- **Converting a result to an F32 rounds it a second time,** which can miss the nearest F32.
- **A call panics** if a dot product's lists differ in size, if a count of digits or floats is negative,
  or if memory or stack runs out. Variances, deviations and a summary's text recurse on large numbers,
  so a function that uses them and says `claim never panics` has to add `except ["deep recursion"]`.

## Speed
A total of floats and products takes about a kilobyte, and making and rounding one takes about 200 ns.
These are the nanoseconds for each of ten million terms in bench/main.stet, on one core of a Xeon
server, where a plain float loop takes 1.3.

| | Terms of similar size | Terms spread over 2^900 |
|-|-:|-:|
| `sum`, `add_all` | 1.7 | 2.2 |
| `dot`, `add_dot` | 3.2 | 5.4 |
| `add` | 6 | 6 |
| `add_product` | 12 | 12 |

A summary's `add_all` costs what `sum` and `dot` do together, and its `add` takes about 40 ns. A moving
average of 300,000 readings, multiplied and shortened after each, takes half a second.

## What's proved
These hold for every input:
- Adding, subtracting, merging, multiplying and comparing are exact, and so are a summary's three parts.
  Infinities and NaNs follow the rules in NOTES.md.
- The same terms give equal totals or summaries in any order or grouping, and equal ones have the same
  text and round to the same bits. Adding a finite term and taking it out again changes nothing.
- Every sum, quotient, root and figure is the exact value, correctly rounded in the direction that you
  chose. It fails only if it's too large or undefined.
- The floats from `to_floats` add up to exactly a finite total, and it fails only as described above.
- `shorten` keeps exactly a finite total's leading digits.
- A total's or a summary's text reads back as an equal one. Reading never rounds, and accepts just the
  forms that NOTES.md gives.
- No call panics, except as the warning above says.

meaning.stet says what floats and text are worth, and what rounding means. Each call's claims are beside
its code, and proved.stet and its parts have the laws that follow. The proofs rely on the claims of
Stet's `big` package and standard library.

## What's only tested
- JSON and bytes carry a total or a summary, and refuse a record that's cut short.
- Text is written in lower case with no spare zeros, and fits the size limits above.
- Quotients, roots and figures round to the nearest float by default, and each failure has the right
  message.
- A program that says `must not panic` can use every call. Yours has to show that a dot product's lists
  have the same size, and that a count isn't negative.
- Terms of similar size are added by the fastest method, and a total is quick again after it's shortened
  or a huge one is subtracted. The times above are only measured.
