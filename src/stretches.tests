import ./policy_file

fn widths(rules: Str) -> List<Int> {
  find_all(Machine(policy_file.parse("{rules}\nmax-length 9"))).map(level => level.width)
}

test "a stretch counts its letters by kind, wherever they stand" {
  expect shares_of([2, 0, 2, 2]) == [Share { kind: 0, letters: 1 }, Share { kind: 2, letters: 3 }]
}

test "a larger alphabet has more levels, unless its letters are all unlike" {
  expect widths("class x !-~") == [8]
  expect widths("class x 一-龥") == [4096, 512, 64, 8]
  expect widths("class x a-z\nban abcdefghijklmnopqrstuvwxyz") == []
}
