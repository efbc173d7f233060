// Counts the letters of each kind in stretches of the alphabet. Letters of one kind lead to the
// same place, so a lookup can pass a whole stretch at once, and then go on by narrower ones.
import ./machine { Machine }

// Each stretch is made of this many narrower ones, and the narrowest of this many letters.
const parts = 8

// Passing a share takes about as long as passing this many single letters.
const share_cost = 3

// How many of a stretch's letters have this kind.
pub data Share { kind: Size, letters: Size }

pub data Stretch { start: Size, end: Size, shares: List<Share> }

// The alphabet, cut into stretches of one width. Any letters that are left over are in none.
pub data Level { width: Width, stretches: List<Stretch> }

pub type Width = Int where it >= parts

pub spec fn letters_in(shares: [Share], kind: Int) -> Int {
  shares.sum(share => if share.kind == kind { share.letters } else { 0 })
}

pub spec fn are_shares_of(shares: [Share], kinds: [Size]) -> Bool {
  every share in shares { kinds.has(share.kind) } and every kind: Int {
    letters_in(shares, kind) == kinds.count(other => other == kind)
  }
}

pub spec fn is_right(machine: Machine, stretch: Stretch) -> Bool {
  stretch.start < stretch.end <= machine.kind_of.size
    and are_shares_of(stretch.shares, machine.kind_of[stretch.start..stretch.end])
}

pub spec fn are_right(machine: Machine, levels: [Level]) -> Bool {
  every level in levels {
    every stretch in level.stretches { is_right(machine, stretch) }
  }
}

fn shares_of(kinds: [Size]) -> List<Share> {
  claim are_shares_of(result, kinds)

  var shares = List<Share>()
  in_order = kinds.sorted()
  for at, kind in in_order {
    invariant are_shares_of(shares, in_order[..at])

    if edit shares.last() is some(share) and share.kind == kind {
      share.letters += 1
    } else {
      shares.push(Share { kind, letters: 1 })
    }
  }

  shares
}

fn level_of(machine: Machine, width: Width) -> Level {
  claim every stretch in result.stretches { is_right(machine, stretch) }

  var stretches = List<Stretch>(), start: Size = 0
  while width <= machine.kind_of.size - start {
    end = start + width
    stretches.push(Stretch { start, end, shares: shares_of(machine.kind_of[start..end]) })
    start = end
  }

  Level { width, stretches }
}

// The widest level comes first. One is left out if it has so many kinds that it would save nothing.
pub fn find_all(machine: Machine) -> List<Level> {
  claim are_right(machine, result)

  var levels = List<Level>(), width: Width = parts
  while width <= machine.kind_of.size / 2 {
    level = level_of(machine, width)
    shares = level.stretches.sum(stretch => stretch.shares.size)
    if shares * share_cost <= machine.kind_of.size { levels.insert(0, level) }
    width *= parts
  }

  levels
}

pub fn Level.starting_at(self, letter: Size) -> read Stretch? {
  claim if result is some(stretch) { stretch.start == letter and @stretches.has(stretch) }

  stretch = try @stretches.get(letter / @width)
  if stretch.start == letter { stretch } else { none }
}
