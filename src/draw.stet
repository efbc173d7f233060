// Draws numbers of any size from the system's secure source of random bytes.
import big { Nat }

const most_bytes_per_call = 1_048_576  // This is `Random.bytes`'s limit.

fn random_bits(bits: Size) -> Nat {
  size = bits.ceil_div(8)
  var bytes = List<u8>()
  while bytes.size < size {
    bytes.append(Random.bytes(min(size - bytes.size, most_bytes_per_call)))
  }

  Nat.from_bytes(bytes).low_bits(bits)
}

// Returns a number below `bound`, each as likely as any other. Taking a remainder would favor the
// low numbers, so bits that come to too much are drawn again. That's at most half of the time.
pub fn below(bound: Nat) -> Nat {
  require not bound.is_zero()
  claim result.value() < bound.value()

  loop {
    number = random_bits(bound.bit_length())
    if number.compare(bound) < 0 { return number }
  }
}
