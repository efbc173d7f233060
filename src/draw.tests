// Gives each pair of bytes in turn, so that 65,536 calls try every one exactly once.
type EveryPair { calls: Int = 0 }

EveryPair is Random {
  fn below(self, _n: Int) -> Int { panic("only bytes are drawn") }

  fn bytes(edit self, n: Int) -> List<u8> {
    expect n == 2
    @calls += 1
    copy u16.wrap(@calls - 1).be_bytes()
  }
}

test "all possible random bytes give each number equally often" with Random = EveryPair {} {
  bound = each(256, 257, 1000, 1023)
  var times = List.filled(bound, 0)
  loop {
    number = below(Nat.from_u64(u64(bound))).to_u64() else panic("it's small")
    if Random.calls > 65_536 { break }
    times[Int(number)] += 1
  }

  expect times[0] > 0 and times.all(n => n == times[0])
}
