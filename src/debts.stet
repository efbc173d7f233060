// Tracks how many characters a prefix still owes to each minimum.
import ./policy { Minimum }

// One number for each minimum, or none if no password is long enough to pay them.
pub type Owed = List<Size>?

// A minimum above the greatest length is given up at once, so that its size costs nothing.
pub fn at_start(minimums: [Minimum], max_length: Size) -> Owed {
  if minimums.any(minimum => minimum.count > max_length) { return none }
  minimums.map(minimum => minimum.count)
}

// Says which minimums a character counts toward. Where classes overlap, that may be several.
pub fn payments(minimums: [Minimum], c: Char) -> List<Bool> {
  minimums.map(minimum => minimum.class.has(c))
}

pub fn after(owed: Owed, pays: [Bool]) -> Owed {
  debts = try owed
  List.filled_by(debts.size, at => if pays[at] and debts[at] > 0 {
    debts[at] - 1
  } else {
    debts[at]
  })
}

pub fn is_settled(owed: Owed) -> Bool { owed is some(debts) and debts.all(debt => debt == 0) }
