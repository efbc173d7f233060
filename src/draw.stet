// Draws numbers of any size from the system's secure source of random bytes.
import big { Nat }

part proofs/draw

const most_bytes_per_call = 1_048_576  // This is `Random.bytes`'s limit.

// All the bytes that the source has given, in order.
spec fn drawn() -> [u8] { Random.bytes.calls.flat_map(call => call.result else []) }

// The number that some random bytes stand for.
spec fn number_from(bytes: [u8], bits: Int) -> Int { big_endian(bytes) % big.power(2, bits) }

fn random_bits(bits: Size) -> Nat {
  claim drawn().size == bits.ceil_div(8) and result.value() == number_from(drawn(), bits)

  size = bits.ceil_div(8)
  var bytes = List<u8>()
  while bytes.size < size {
    invariant bytes == drawn() and bytes.size <= size

    bytes.append(Random.bytes(min(size - bytes.size, most_bytes_per_call)))
  }

  Nat.from_bytes(bytes).low_bits(bits)
}

// Returns a number below `bound`, each as likely as any other. Taking a remainder would favor the
// low numbers, so bits that come to too much are drawn again. That's at most half of the time.
pub fn below(bound: Nat) -> Nat {
  require not bound.is_zero()
  claim result.value() < bound.value()

  // Each draw has enough bits for any number below the bound, and none to spare.
  claim before random_bits(bits) { bound.value() < big.power(2, bits) <= 2 * bound.value() }

  // The result is the first draw that's below the bound.
  claim last random_bits returned number and number == result
  claim before random_bits(_) {
    every random_bits(_) returned earlier { earlier.value() >= bound.value() }
  }

  loop {
    number = random_bits(bound.bit_length())
    if number.compare(bound) < 0 { return number }
  }
}

// The harm would be to favor a number. Of all the strings of bytes that a draw may get, each number
// of this many bits comes from just as many as any other does, and from at least one.
pub proof fn no_number_is_favored(bits: Size, a: Nat, b: Nat) {
  require a.value() < big.power(2, bits), b.value() < big.power(2, bits)
  claim ways_to_draw(bits, a.value()) == ways_to_draw(bits, b.value()) > 0

  ways_are_spare_bits(bits, a.value())
  ways_are_spare_bits(bits, b.value())  // The count doesn't depend on the number.
}

spec fn ways_to_draw(bits: Size, number: Int) -> Int {
  size = bits.ceil_div(8)
  range_list(0, pow256(size)).count(nth => number_from(big_endian_bytes(nth, size), bits) == number)
}
