# Notes

## Open questions
- **Should shortening also speed up a total that's far outside the floats' range?** "Later calls spend
  no time on the dropped digits" is taken to mean that a shortened total is as quick as an equal one
  read from its text. Totals have no exponent, so the zeros between the kept digits and the point
  still take time, even where they replace dropped digits. A total of ten million `f`s takes 4 ms to
  round, shortened or not. Saving that would take an exponent in every call.

## Rules that must always hold
1. Nothing is lost: a total is exactly the sum of the floats and products that went into it.
   Multiplying makes it exactly its old value times the factor. Only `shorten` drops digits.
2. The same terms give the same bits, however they are ordered or grouped, unless the total is
   shortened along the way.
3. Adding a finite term and subtracting it restores the total exactly.
4. The float that I get is the exact total, rounded once in the direction that I chose.
5. Overflow is reported only if the final rounded total is too large.
6. Totals compare by their exact values, however small the difference.
7. The list of floats adds up to exactly the total.
8. A total's text reads back as the same total, and equal totals have the same text.
9. Every quotient, root, mean, variance and deviation is the exact value, rounded once in the
   direction that I chose. It overflows only if that final result is too large.
10. The same additions and removals give equal summaries, with the same text and figures, in any
    order or grouping. Adding a finite value and removing it restores the summary.
11. A summary's text reads back as an equal summary.
12. No call panics, unless a dot product's lists differ in size, and programs that forbid panics can
    use them all.
13. Multiplying a total of floats by a finite factor gives the same total as adding up each float's
    product with that factor.
14. Multiplying by 1 changes no total, and multiplying by -1 gives what subtracting it from zero gives.
15. Shortening a finite, nonzero total to n digits, for n of 1 or more, keeps its sign, never moves it
    away from zero, and loses less than one part in 2^(n−1). Equal totals shorten to equal totals.
16. Where a total's text has digits after the point, adding zeros to them at the end never changes
    whether it's read, or what it's worth.

## Other rules
- Overflow follows IEEE 754, even toward zero: a result is rounded as if exponents had no limit, and
  overflows if that's beyond the largest float. So 2^1024 overflows in every direction.
- A result that isn't zero keeps its sign if it rounds to zero, so a tiny negative one gives -0.0.
- Subtracting an infinity adds its opposite, so it doesn't undo adding one: the total becomes NaN.
- Two NaN totals are `==`, although `compare` gives none for them.
- A zero total's list of floats is empty, and an infinite or NaN total's is just that value.
- A total has no largest value and no smallest digit. If merges or factors take it past the range of
  products, at either end, it grows.
- A finite total times either zero is the ordinary zero total.
- `shorten` takes any Int from 0 up. A negative number isn't a count, so its type rules that out.
- Infinities and NaNs multiply as floats do, so zero times an infinity is NaN. It's the total's value
  that's multiplied, and a finite total counts as finite however large, and as nonzero however small.
- Text has no exponent, and may have any number of hexadecimal digits after the point. Capital digits
  and extra zeros are read, but never written.
- Dividing by a zero total is undefined, whatever is divided. So is the root of a total below zero,
  minus infinity included.
- Otherwise infinities and NaNs divide and take roots as floats do, and a finite total counts as
  finite however large, and as nonzero however small. But a finite total over an infinite one is +0.0.
- A summary is a count n, an exact sum S and an exact sum of squares Q, and summaries are equal when
  all three are. Removing a value subtracts one, the value and its square, and is never refused. So
  the count may be negative, and it has no limit.
- The mean is S/n, the variances are Q − S²/n divided by n and by n − 1, and a deviation is the root
  of the exact variance. Each is undefined if n is below 1, or below 2 for the sample figures.
- Otherwise the mean of a sum that isn't finite is that infinity or NaN. The other four figures are
  NaN if S or Q isn't finite, and undefined if the exact variance is negative.
- A summary's text is its count in decimal and the texts of S and Q, with single spaces between. Any
  count (digits, perhaps after a minus sign) with any two totals whose values have no digits below
  2^-2148 is read, however they're padded, and nothing else. Spare zeros are never written.
- A finite total is about as quick to use as an equal one that was read from its text, whatever it
  once held. So is a summary.
- Adding a list to a summary costs about what its sum and dot product cost together.
