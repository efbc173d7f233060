// Symbol 1 moves a clock's hand on by four hours, and symbol 0 leaves it.
type Hand {}

Hand is Steps<Int> {
  spec fn is_step(self, hour: Int, symbol: Size, next: Int) -> Bool {
    next == (hour + 4 * symbol) % 12
  }

  fn step(self, hour: Int, symbol: Size) -> Int { (hour + 4 * symbol) % 12 }
}

test "finds each reachable state once" {
  clock = explore(Set.of([0]), 2, Hand {})
  expect clock.states == [0, 4, 8]
  expect clock.next == [[0, 1], [1, 2], [2, 0]]
}

test "several starts keep their positions, and share the states that they reach" {
  expect explore(Set.of([4, 1, 0]), 2, Hand {}).states == [4, 1, 0, 8, 5, 9]
}
