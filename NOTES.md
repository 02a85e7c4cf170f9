# Notes

## Rules that must always hold
1. Nothing is lost. A total is exactly the sum of the floats and products that went into it, and only
   `shorten` drops digits.
2. The same terms give the same bits in any order or grouping, unless the total is shortened along the
   way. The same additions and removals likewise give equal summaries, with the same text and figures.
3. Adding a finite term and taking it out again restores a total or a summary exactly.
4. Every rounded total, quotient, root, mean, variance and deviation is the exact value, rounded once
   in the chosen direction. It overflows only if that final result is too large.
5. The list of floats adds up to exactly the total.
6. Totals compare by their exact values, however small the difference.
7. Multiplying makes a total exactly its old value times the factor. For a total of floats and a finite
   factor, that's the same total as adding up each float's product with it. Multiplying by 1 changes no
   total, and multiplying by -1 gives what subtracting it from zero gives.
8. Shortening a finite, nonzero total to n digits, for n of 1 or more, keeps its sign, never moves it
   away from zero, and loses less than one part in 2^(n−1). Equal totals shorten to equal totals.
9. A total's or a summary's text reads back as an equal one, and equal totals have the same text. Where
   a total's text has digits after the point, adding zeros to them at the end never changes whether
   it's read, or what it's worth.
10. No call panics, unless a dot product's lists differ in size, and programs that forbid panics can
    use them all.

## Other rules
- Overflow follows IEEE 754, even toward zero: a result is rounded as if exponents had no limit, and
  overflows if that's beyond the largest float. So 2^1024 overflows in every direction.
- There's only one zero total, even after multiplying by -0.0, and an exact zero always rounds to +0.0.
  A result that isn't zero keeps its sign if it rounds to zero, so a tiny negative one gives -0.0.
- A total has no largest value and no smallest digit. If merges or factors take it past the range of
  products, at either end, it grows.
- When a total meets an infinity or a NaN, it's the total's value that counts, and not each term. A
  finite total counts as finite however large, and as nonzero however small. So the total of 2 and -1
  times infinity is infinity, and a zero total's is NaN.
- Otherwise infinities and NaNs add, multiply, divide, compare and take roots as floats do, with these
  exceptions. Two NaN totals are `==`. A finite total over an infinite one is +0.0. Dividing by a zero
  total is undefined whatever is divided, and so is the root of minus infinity.
- Each float in a total's list is the nearest to what those before it leave. None is zero, so a zero
  total's list is empty, and `leading_floats` stops early once what's left rounds to zero. An infinite
  or NaN total's list is just that value. A list overflows when `round()` does, even if it would also
  underflow, unless no floats are asked for.
- `shorten` counts from the highest 1 in the total's absolute value, and takes any Int from 0 up. A
  count of 0 gives zero, and an infinite or NaN total doesn't change.
- A total's text is `inf`, `-inf`, `nan` or hexadecimal with no exponent, and may have any number of
  digits after the point. A summary's is its count in decimal (digits, perhaps after a minus sign), its
  sum and its sum of squares, with single spaces between. Any count is read with any two totals that a
  summary can hold, and nothing else is. Capital digits and spare zeros are read, but never written.
- A summary's count has no limit. Removing a value subtracts one, the value and its square.
- For a count n, a sum S and a sum of squares Q, the mean is S/n, and the variances are Q − S²/n divided
  by n and by n − 1. A deviation is the root of the exact variance. A count that's too low makes a
  figure undefined, whatever S and Q are. Otherwise the mean of a sum that isn't finite is that infinity
  or NaN, and the other four figures are NaN if S or Q isn't finite.
- A finite total is about as quick to use as an equal one that was read from its text, whatever it
  once held. So is a summary.
