// Why random bytes give each number equally often.
part of draw

proof fn powers_multiply(low: Int, high: Int) {
  require low >= 0, high >= 0
  decreases high
  claim big.power(2, low + high) == big.power(2, low) * big.power(2, high)

  if high > 0 { powers_multiply(low, high - 1) }
}

proof fn bytes_have_eight_bits(size: Int) {
  require size >= 0
  decreases size
  claim pow256(size) == big.power(2, 8 * size)

  if size > 0 { bytes_have_eight_bits(size - 1) }
}

// Counting up to `end`, a remainder comes once in each full round, and perhaps in the last part.
proof fn remainders_take_turns(end: Int, divisor: Int, remainder: Int) {
  require end >= 0, 0 <= remainder < divisor
  decreases end
  claim range_list(0, end).count(nth => nth % divisor == remainder)
    == end / divisor + Int(remainder < end % divisor)

  if end > 0 { remainders_take_turns(end - 1, divisor, remainder) }
}

// A number comes from one string of bytes for each setting of the bits that are dropped.
proof fn ways_are_spare_bits(bits: Size, number: Int) {
  require 0 <= number < big.power(2, bits)

  spec size = bits.ceil_div(8)
  claim ways_to_draw(bits, number) == big.power(2, 8 * size - bits)

  bytes_have_eight_bits(size)
  powers_multiply(bits, 8 * size - bits)
  remainders_take_turns(pow256(size), big.power(2, bits), number)
  prove ways_to_draw(bits, number)
    == range_list(0, pow256(size)).count(nth => nth % big.power(2, bits) == number)
}
