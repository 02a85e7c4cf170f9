# Notes

## Open questions
- **What does a total too large for a float give when it's rounded toward zero?** SPEC.md only says
  when overflow may be reported. This package follows IEEE 754: the total is rounded as if exponents
  had no limit, and it overflows if that is beyond the largest float. So 2^1024 overflows in every
  direction, and the failure carries the float that IEEE 754 would give.
- **What does the list of floats do with digits that no float has?** Products can leave digits below
  2^-1074. The call that promises every digit fails then, and a second call gives the leading floats.
- **Which floats?** They're taken to be F64. An F32 can be added exactly, but there's no rounding to one.

## Rules that must always hold
1. Nothing is lost: a total is exactly the sum of the floats and products that went into it.
2. The same terms give the same bits, however they are ordered or grouped.
3. Adding a finite term and subtracting it restores the total exactly.
4. The float that I get is the exact total, rounded once in the direction that I chose.
5. Overflow is reported only if the final rounded total is too large.
6. Totals compare by their exact values, however small the difference.
7. The list of floats adds up to exactly the total.
