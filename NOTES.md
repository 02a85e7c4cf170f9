# Notes

## Open questions
- **What does a total too large for a float give when it's rounded toward zero?** SPEC.md only says
  when overflow may be reported. This package follows IEEE 754: the total is rounded as if exponents
  had no limit, and it overflows if that is beyond the largest float. So 2^1024 overflows in every
  direction, and the failure carries the float that IEEE 754 would give.
- **What does the list of floats do with digits that no float has?** Products can leave digits below
  2^-1074. The call that promises every digit fails then, and a second call gives the leading floats.
  One small product is enough: `to_floats` fails on 1 + 1e-150 × 1e-150. It could instead return the
  floats along with a total of what's left.
- **Which floats?** They're taken to be F64. An F32 can be added exactly, but there's no rounding to one.
  `F32(total.round())` rounds twice, so 1 + 2^-24 + 2^-80 gives 1 where 1.0000001 is nearer. A call
  that rounds straight to an F32 could be added.
- **Should `parse` refuse totals that no real sum could reach?** It takes any number of digits before
  the point, so that every total reads back. But a total that merges a huge one stays large and slow,
  even if that's subtracted again: after 10 MB of text, each `add` takes 8 µs in place of 6 ns. A limit
  would protect a program whose peers aren't trusted, but some totals would no longer read back.

## Rules that must always hold
1. Nothing is lost: a total is exactly the sum of the floats and products that went into it.
2. The same terms give the same bits, however they are ordered or grouped.
3. Adding a finite term and subtracting it restores the total exactly.
4. The float that I get is the exact total, rounded once in the direction that I chose.
5. Overflow is reported only if the final rounded total is too large.
6. Totals compare by their exact values, however small the difference.
7. The list of floats adds up to exactly the total.
8. A total's text reads back as the same total, and equal totals have the same text.

## Other rules
- A total that isn't zero keeps its sign if it rounds to zero, so a tiny negative total gives -0.0.
- Subtracting an infinity adds its opposite, so it doesn't undo adding one: the total becomes NaN.
- Two NaN totals are `==`, although `compare` gives none for them.
- A zero total's list of floats is empty, and an infinite or NaN total's is just that value.
- A total has no largest value. If merges take it past the range of products, it grows.
- Text has no exponent, and at most 537 hexadecimal digits after the point. Anything else is refused.
  Capital digits and extra zeros are read, but never written.
