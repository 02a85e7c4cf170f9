// A whole number of any size that's quick to add to.
//
// Limb i has the weight 2^(64 i), but it's an i128 with a sign of its own. So an addition changes
// just one limb, and the carries can wait until hundreds of terms have been added.

part proofs/accumulator

import big { Integer, Nat, power }

// What one addition can take, which is as wide as a float's significand.
pub const piece_bits = 53
pub type Piece = Int where -(1 << piece_bits) < it < 1 << piece_bits

// These limbs cover the product of any two floats. Carries add more when a total outgrows them.
const first_limb_count = 66
pub type Position = Int where 0 <= it < 64 * first_limb_count

const radix: i128 = 1 << 64

// A piece adds less than 2^116 to a limb, so an i128 has room for 2,048 of them. Carrying at under
// half of that leaves room to merge two accumulators limb by limb.
const max_load = 1000

// `load` counts the pieces since the last carry.
pub type Accumulator { limbs: List<i128>, load: Int }
  claim @limbs.size >= first_limb_count and 0 <= @load <= max_load and is_within(@limbs, @load)
  claim is_compact(@limbs)

// The number that it holds.
pub spec fn Accumulator.value(self) -> Int { worth(@limbs) }

spec fn worth(limbs: [i128]) -> Int {
  last = limbs.last() else return 0
  worth(limbs[..limbs.size - 1]) + last * power(2, 64 * (limbs.size - 1))
}

// Whether no limb is larger than `load` pieces could make it.
spec fn is_within(limbs: [i128], load: Int) -> Bool {
  every limb in limbs { -load * (1 << 116) <= limb <= load * (1 << 116) }
}

// Whether the top two limbs don't cancel, which makes the number too large to need many fewer.
// That's only asked of limbs above those that `add` can change.
spec fn is_compact(limbs: [i128]) -> Bool {
  if limbs.size < first_limb_count + 2 { return true }
  top = limbs[limbs.size - 1] * radix + limbs[limbs.size - 2]
  max(top, -top) >= radix
}

pub fn Accumulator.new() -> Accumulator {
  claim result.value() == 0

  limbs = List.filled(first_limb_count, i128(0))
  Accumulator { limbs, load: 0 }
}

pub fn Accumulator.from_integer(number: Integer) -> Accumulator {
  claim result.value() == number.value()

  words = number.magnitude.limbs
  var limbs = words.map(word => if number.negative { -i128(word) } else { i128(word) })
  proof worth_of_words(words, limbs, number.negative)
  limbs.grow_to(first_limb_count, 0)
  Accumulator { limbs, load: 1 }
}

// Adds piece * 2^position.
pub fn Accumulator.add(edit self, piece: Piece, position: Position) {
  claim @value() == (old self).value() + piece * power(2, position)

  @limbs[position / 64] += shifted(piece, position % 64)
  proof worth_after_store(old @limbs, @limbs, position / 64)
  proof shifts_combine(piece, position % 64, 64 * (position / 64))
  @load += 1
  carry_if_full(edit @limbs, edit @load)
}

// Adds number * 2^position, as three pieces.
pub fn Accumulator.add_wide(edit self, number: i128, position: Position) {
  require position + 2 * piece_bits < 64 * first_limb_count

  claim @value() == (old self).value() + number * power(2, position)

  proof next_piece(position + piece_bits)
  mask = (1 << piece_bits) - 1
  @add(Int(number & mask), position)
  @add(Int((number >> piece_bits) & mask), position + piece_bits)
  @add(Int(number >> (2 * piece_bits)), position + 2 * piece_bits)
}

// Returns piece * 2^shift. Working out the two halves apart is quicker than shifting an i128.
inline fn shifted(piece: Piece, shift: Int) -> i128 {
  require 0 <= shift < 64

  claim result == piece * (1 << shift)
  claim -(1 << 116) <= result <= 1 << 116

  (i128((piece >> 1) >> (63 - shift)) << 64) + (u64.wrap(piece) <<% shift)
}

// Adds another accumulator's number, or its opposite if `negate` is true.
pub fn Accumulator.merge(edit self, other: Accumulator, negate: Bool) {
  claim @value() == (old self).value() + if negate { -other.value() } else { other.value() }

  @limbs.grow_to(other.limbs.size, 0)
  proof zeros_add_nothing(@limbs, old @limbs.size)
  spec before = @limbs
  for at, limb in other.limbs {
    @limbs[at] += if negate { -limb } else { limb }
  }

  proof worth_of_sum(before, other.limbs, @limbs, negate)
  @load += other.load
  compact(edit @limbs, @load)
  carry_if_full(edit @limbs, edit @load)
}

inline fn carry_if_full(edit limbs: List<i128>, edit load: Int) {
  if load > max_load {
    carry(edit limbs)
    load = 1
    compact(edit limbs, load)
  }
}

// Folds the top limb into the one below, for as long as the two nearly cancel. Limbs have their own
// signs, so a small number can have high ones that aren't zero.
fn compact(edit limbs: List<i128>, load: Int) {
  proved require limbs.size >= first_limb_count, 0 <= load <= 2 * max_load, is_within(limbs, load)

  claim worth(limbs) == worth(old limbs)
  claim limbs.size >= first_limb_count and is_within(limbs, load) and is_compact(limbs)

  while limbs.size > first_limb_count {
    // A folded limb is under twice the radix, which is far less than one piece can add.
    invariant is_within(limbs, load) and worth(limbs) == worth(old limbs)
    decreases limbs.size

    below = limbs.size - 2
    high = limbs[below + 1] + limbs[below] / radix
    if not (-1 <= high <= 1) { break }
    spec before = limbs
    limbs[below] = high * radix + limbs[below] % radix
    limbs.truncate(below + 1)
    proof folding_keeps_worth(before, limbs)
  }
}

// Brings every limb below the radix, whatever its sign. Limbs keep their own signs, so that a
// negative number doesn't borrow from ever higher limbs.
fn carry(edit limbs: List<i128>) {
  proved require is_within(limbs, 2 * max_load)

  claim worth(limbs) == worth(old limbs)
  claim limbs.size >= (old limbs).size and is_within(limbs, 1)

  var carried: i128 = 0
  for at in 0..limbs.size {
    // The carry stays small, so adding it can't overflow the next limb.
    invariant -radix < carried < radix and is_within(limbs[..at], 1)
    invariant worth(limbs[..at]) + carried * power(2, 64 * at) == worth((old limbs)[..at])

    sum = limbs[at] + carried
    limbs[at] = sum % radix
    carried = sum / radix
    proof next_limb(old limbs, at)
  }

  if carried != 0 { limbs.push(carried) }
}

// Returns the number in its one standard form, which doesn't depend on when carries were made.
pub fn Accumulator.to_integer(self) -> Integer {
  claim result.value() == @value()

  if magnitude(@limbs, false) is some(number) { return number.to_integer() }
  negated = magnitude(@limbs, true) else panic("a negative number's opposite is positive")
  Integer.from_sign_and_magnitude(true, negated)
}

// Returns the limbs' number, or its opposite if `negate` is true, unless that's negative.
fn magnitude(limbs: [i128], negate: Bool) -> Nat? {
  proved require is_within(limbs, max_load)

  spec wanted = if negate { -worth(limbs) } else { worth(limbs) }
  claim if result is some(number) { number.value() == wanted } else { wanted < 0 }

  var words = List.filled(limbs.size + 1, u64(0)), carried: i128 = 0
  for at, limb in limbs {
    // The carry stays small, so it fits in the one spare word.
    invariant words.size == limbs.size + 1 and -radix < carried < radix
    invariant big.limbs_value(words[..at]) + carried * power(2, 64 * at)
      == if negate { -worth(limbs[..at]) } else { worth(limbs[..at]) }

    spec done = words[..at]
    sum = if negate { carried - limb } else { carried + limb }
    words[at] = u64.wrap(sum)
    carried = sum >> 64
    prove words[..at] == done
    proof next_limb(limbs, at)
    proof next_word(words, at)
  }

  if carried < 0 { return none }
  words[limbs.size] = u64(carried)
  proof next_word(words, limbs.size)
  Nat.from_limbs(words)
}
