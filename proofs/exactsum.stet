// Lemmas about the terms that go into a total.

part of exactsum

proof fn product_of_parts(left: floats.Parts, right: floats.Parts) {
  claim left.significand * right.significand * power(2, left.scale + right.scale)
    == (left.significand * power(2, left.scale)) * (right.significand * power(2, right.scale))

  big.exponents_add(2, left.scale, right.scale)
}
