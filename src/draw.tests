import ./helpers { nat }

// Gives each pair of bytes in turn, so that 65,536 calls try every one exactly once.
type EveryPair { calls: Int = 0 }

EveryPair is Random {
  fn below(self, _n: Int) -> Int { panic("only bytes are drawn") }

  fn bytes(edit self, n: Int) -> List<u8> {
    expect n == 2
    @calls += 1
    copy u16.wrap(@calls - 1).be_bytes()
  }
}

test "all possible random bytes give each number equally often" with Random = EveryPair {} {
  bound = each(256, 257, 1000, 1023)
  var times = List.filled(bound, 0)
  loop {
    number = below(nat(bound)).to_u64() else panic("it's small")
    if Random.calls > 65_536 { break }
    times[Int(number)] += 1
  }

  expect times[0] > 0 and times.all(n => n == times[0])
}

// The bound is 3/4 of a power of two, so taking a remainder would give the first third half of all.
test "draws below a wide bound fill its thirds evenly, and each of their bits varies" {
  low_bits = each(31, 63, 64, 418, 4000)
  third = nat(1).shl(low_bits)
  draws = List.filled_by(900, _ => below(third.mul(nat(3))))

  // Each limit is six standard deviations from the mean.
  for nth in 0..3 {
    expect 215 < draws.count(draw => draw.shr(low_bits) == nat(nth)) < 385
  }

  for bit in 0..low_bits { expect 360 < draws.count(draw => draw.has_bit(bit)) < 540 }
}

test "a draw that's too large is dropped whole, and the next one is used as it is" {
  bound = nat(10).pow(40)
  last = bound.checked_sub(nat(1)) else panic("the bound isn't 0")
  Random.bytes.answer_next(bound.bytes())
  Random.bytes.answer_next(last.bytes())
  expect below(bound) == last
}
