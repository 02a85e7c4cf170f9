// A whole number of any size that's quick to add to.
//
// Limb i has the weight 2^(64 i), but it's an i128 with a sign of its own. So an addition changes
// just one limb, and the carries can wait until hundreds of terms have been added.

import big { Integer, Nat }
import hint

// What one addition can take, which is as wide as a float's significand.
pub const piece_bits = 53
pub type Piece = Int where -(1 << piece_bits) < it < 1 << piece_bits

// These limbs cover the product of any two floats. Carries add more when a total outgrows them.
const first_limb_count = 66
pub type Position = Int where 0 <= it < 64 * first_limb_count

const radix: i128 = 1 << 64

// A piece adds less than 2^116 to a limb, so an i128 has room for 2,048 of them. Carrying at under
// half of that leaves room to merge two accumulators limb by limb.
const max_load = 1000

// No limb is larger than `load` pieces could make it.
pub type Accumulator { limbs: List<i128>, load: Int }

pub fn Accumulator.new() -> Accumulator {
  Accumulator { limbs: List.filled(first_limb_count, i128(0)), load: 0 }
}

pub fn Accumulator.from_integer(number: Integer) -> Accumulator {
  var limbs =
    number.magnitude.limbs.map(word => if number.negative { -i128(word) } else { i128(word) })
  limbs.grow_to(first_limb_count, 0)
  Accumulator { limbs, load: 1 }
}

// Adds piece * 2^position.
pub fn Accumulator.add(edit self, piece: Piece, position: Position) {
  @limbs[position / 64] += shifted(piece, position % 64)
  @load += 1
  carry_if_full(edit @limbs, edit @load)
}

// Adds number * 2^position, as three pieces.
pub fn Accumulator.add_wide(edit self, number: i128, position: Position) {
  require position + 2 * piece_bits < 64 * first_limb_count

  mask = (1 << piece_bits) - 1
  @add(Int(number & mask), position)
  @add(Int((number >> piece_bits) & mask), position + piece_bits)
  @add(Int(number >> (2 * piece_bits)), position + 2 * piece_bits)
}

// Returns piece * 2^shift. Working out the two halves apart is quicker than shifting an i128.
inline fn shifted(piece: Piece, shift: Int) -> i128 {
  require 0 <= shift < 64

  (i128((piece >> 1) >> (63 - shift)) << 64) + (u64.wrap(piece) <<% shift)
}

// Adds another accumulator's number, or its opposite if `negate` is true.
pub fn Accumulator.merge(edit self, other: Accumulator, negate: Bool) {
  @limbs.grow_to(other.limbs.size, 0)
  for at, limb in other.limbs {
    @limbs[at] += if negate { -limb } else { limb }
  }

  @load += other.load
  carry_if_full(edit @limbs, edit @load)
}

inline fn carry_if_full(edit limbs: List<i128>, edit load: Int) {
  if load > max_load {
    hint.cold_path()
    carry(edit limbs)
    load = 1
  }
}

// Brings every limb below the radix, whatever its sign. Limbs keep their own signs, so that a
// negative number doesn't borrow from ever higher limbs.
fn carry(edit limbs: List<i128>) {
  var carried: i128 = 0
  for at in 0..limbs.size {
    sum = limbs[at] + carried
    limbs[at] = sum % radix
    carried = sum / radix
  }

  if carried != 0 { limbs.push(carried) }
}

// Returns the number in its one standard form, which doesn't depend on when carries were made.
pub fn Accumulator.to_integer(self) -> Integer {
  if magnitude(@limbs, false) is some(number) { return number.to_integer() }
  negated = magnitude(@limbs, true) else panic("a negative number's opposite is positive")
  Integer.from_sign_and_magnitude(true, negated)
}

// Returns the limbs' number, or its opposite if `negate` is true, unless that's negative.
fn magnitude(limbs: [i128], negate: Bool) -> Nat? {
  var words = List.filled(limbs.size + 1, u64(0)), carried: i128 = 0
  for at, limb in limbs {
    sum = if negate { carried - limb } else { carried + limb }
    words[at] = u64.wrap(sum)
    carried = sum >> 64
  }

  if carried < 0 { return none }
  words[limbs.size] = u64(carried)
  Nat.from_limbs(words)
}
