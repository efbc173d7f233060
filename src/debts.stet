// Tracks how many characters a prefix still owes to each minimum.
import ./policy { Minimum, Prefix }

// One number for each minimum, or none if no password is long enough to pay them.
pub type Owed = List<Size>?

// Says that `owed` is right for this prefix.
pub spec fn tracks(owed: Owed, minimums: [Minimum], max_length: Int, prefix: [Char]) -> Bool {
  some(debts) = owed else return any minimum in minimums { minimum.count > max_length }
  debts.size == minimums.size and every at, minimum in minimums {
    debts[at] == max(minimum.count - prefix.count(c => minimum.class.has(c)), 0)
  }
}

pub spec fn are_payments(pays: [Bool], minimums: [Minimum], c: Char) -> Bool {
  pays.size == minimums.size and every at, minimum in minimums { pays[at] == minimum.class.has(c) }
}

// Says that `next` is right for any prefix that `owed` was, after a character that pays these.
pub spec fn leads_to(
  owed: Owed,
  pays: [Bool],
  next: Owed,
  minimums: [Minimum],
  max_length: Int,
) -> Bool {
  every prefix: Prefix, c: Char {
    if tracks(owed, minimums, max_length, prefix.chars) and are_payments(pays, minimums, c) {
      tracks(next, minimums, max_length, prefix.chars + [c])
    }
  }
}

// A minimum above the greatest length is given up at once, so that its size costs nothing.
pub fn at_start(minimums: [Minimum], max_length: Size) -> Owed {
  claim tracks(result, minimums, max_length, [])

  if minimums.any(minimum => minimum.count > max_length) { return none }
  minimums.map(minimum => minimum.count)
}

// Says which minimums a character counts toward. Where classes overlap, that may be several.
pub fn payments(minimums: [Minimum], c: Char) -> List<Bool> {
  claim are_payments(result, minimums, c)

  minimums.map(minimum => minimum.class.has(c))
}

pub fn after(owed: Owed, pays: [Bool]) -> Owed {
  claim every minimums: List<Minimum>, max_length: Size {
    leads_to(owed, pays, result, minimums, max_length)
  }

  debts = try owed
  List.filled_by(debts.size, at => if pays[at] and debts[at] > 0 {
    debts[at] - 1
  } else {
    debts[at]
  })
}

pub fn is_settled(owed: Owed) -> Bool { owed is some(debts) and debts.all(debt => debt == 0) }

pub proof fn settled_when_all_are_met(
  owed: Owed,
  minimums: [Minimum],
  max_length: Int,
  prefix: [Char],
) {
  require tracks(owed, minimums, max_length, prefix), prefix.size <= max_length
  claim is_settled(owed)
    == every minimum in minimums { prefix.count(c => minimum.class.has(c)) >= minimum.count }
}

pub proof fn follow(
  owed: Owed,
  pays: [Bool],
  next: Owed,
  minimums: [Minimum],
  max_length: Int,
  prefix: Prefix,
  c: Char,
) {
  require leads_to(owed, pays, next, minimums, max_length)
  require tracks(owed, minimums, max_length, prefix.chars), are_payments(pays, minimums, c)
  claim tracks(next, minimums, max_length, prefix.chars + [c])
}
