import big { Integer }
import random
import ./model { units_of, units_of_product }

// Places a term's leading digit `drop` places below that of a float with the exponent field `top`.
data Term { is_negative: Bool, drop: u8, fraction: u64 }

fn Term.float(self, top: Int, spread: Int) -> F64 {
  exponent = u64(max(top - Int(@drop) % (spread + 1), 0))
  F64.from_bits((u64(@is_negative) << 63) | (exponent << 52) | (@fraction % (1 << 52)))
}

type Exponent = Int where 0 <= it <= 2046

// Returns how many terms were taken, having checked that exactly those were added.
fn checked_count(terms: [F64]) -> Int {
  var accumulator = Accumulator.new(), expected = Integer.from_int(0)
  count = add_leading(edit accumulator, terms)
  for term in terms[..count] { expected = expected.add(units_of(term)) }
  expect accumulator.to_integer() == expected
  count
}

fn checked_product_count(left: [F64], right: [F64]) -> Int {
  var accumulator = Accumulator.new(), expected = Integer.from_int(0)
  count = add_leading_products(edit accumulator, left, right)
  for at in 0..count {
    expected = expected.add(units_of_product(left[at], right[at]))
  }

  expect accumulator.to_integer() == expected
  count
}

test "terms of similar size are taken, and none is added wrongly" (
  terms: List<Term>,
  top: Exponent,
) {
  count = checked_count(terms.map(term => term.float(top, 50)))
  expect count == terms.size
  _ = checked_count(terms.map(term => term.float(top, 60)))
}

test "no product is added wrongly" (
  pairs: List<(Term, Term)>,
  left_top: Exponent,
  right_top: Exponent,
) {
  left = pairs.map(pair => pair.0.float(left_top, 30))
  _ = checked_product_count(left, pairs.map(pair => pair.1.float(right_top, 30)))
}

test "full blocks of the largest terms are exact at every kind of exponent" {
  top = each(0, 1, 2, 51, 52, 53, 1023, 2042, 2043, 2044, 2046)
  term = Term { is_negative: each(false, true), drop: 0, fraction: (1 << 52) - each(1, 2, 6) }
  terms = List.filled(block_size + 1, term.float(top, 0))
  expect checked_count(terms) == terms.size
}

test "it stops at the first block with a term that doesn't fit" {
  var terms = List.filled(3 * block_size, 0.1)
  terms[block_size + 7] = each(1e-30, 1e30, F64.infinity(), F64.nan())
  expect checked_count(terms) == block_size
  expect checked_product_count(terms, List.filled(terms.size, 0.3)) == block_size
}

test "ordinary products are taken, as the terms' size drifts or jumps" (seed: Int) {
  var rng = random.new(seed)
  exponents = [0, 1, 3, -200, 300]
  terms = List.filled_by(
    exponents.size * block_size - 3,
    i => (1.0 + rng.float()).ldexp(exponents[i / block_size] - rng.below(25))
      * if rng.below(9) == 0 { 0.0 } else { -1.0 },
  )
  expect checked_count(terms) == terms.size
  expect checked_product_count(terms, terms.map(term => term.abs())) == terms.size
}

test "a later block is exact at and beyond both ends of the reach of the base" {
  largest = 2.0 - F64.epsilon()
  term = each(largest, -largest).ldexp(each(-53, -52, -51, -50, -49, 1, 2, 3, 4))
  terms = List.filled(block_size, largest) + List.filled(block_size, term)
  expect checked_count(terms) == terms.size
  expect checked_product_count(terms, List.filled(terms.size, largest)) == terms.size
}

test "products are exact or refused as they near underflow" {
  odd = 1.0 + F64.epsilon()
  exponent = each(-1100, -1075, -1074, -1022, -972, -971, -970, -969, -968, -967)
  count = checked_product_count([odd.ldexp(-500), 0.0], [odd.ldexp(exponent + 500), 5.0])
  expect count == if exponent >= -1074 { 2 } else { 0 }
}

test "a product that overflows, or is zero times infinity, is refused" {
  expect checked_product_count([1e200], [1e200]) == 0
  expect checked_product_count([0.0], [F64.infinity()]) == 0
}
