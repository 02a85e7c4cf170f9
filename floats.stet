// How an F64 is laid out, and where its digits belong in a total.
//
// A total is a whole number of units. The unit is 2^-2148, the square of the smallest float, so
// every float and every product of two floats is a whole number of them.

// A total's bit at this position is worth 1.
pub const binary_point = 2148

// A total's bit at this position is worth 2^-1074, the smallest float.
pub const smallest_float_position = 1074

// A float stores this many bits of its significand, and implies a leading one unless it's
// subnormal.
pub const fraction_bits = 52

// How many places a finite float's significand is above that of the smallest float.
pub const max_scale = 2045
