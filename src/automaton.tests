// Symbol 1 moves a clock's hand on by four hours, and symbol 0 leaves it.
type Hand {}

Hand is Steps<Int> {
  spec fn is_step(self, hour: Int, symbol: Size, next: Int) -> Bool {
    next == (hour + 4 * symbol) % 12
  }

  fn step(self, hour: Int, symbol: Size) -> Int { (hour + 4 * symbol) % 12 }
}

test "finds each reachable state once" {
  var clock = Explored<Int> {}
  expect explore(edit clock, 0, 2, Hand {}) == 0
  expect clock.finish() == Automaton { states: [0, 4, 8], next: [[0, 1], [1, 2], [2, 0]] }
}

test "what a start reaches comes before what only later ones do, and they share their states" {
  var clock = Explored<Int> {}
  expect [4, 1, 0].map(start => explore(edit clock, start, 2, Hand {})) == [0, 3, 2]
  expect clock.finish().states == [4, 8, 0, 1, 5, 9]
}
