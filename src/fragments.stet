// Watches for banned fragments, a character at a time. All that it keeps of a prefix is its *tail*,
// the longest ending that could still grow into a fragment.
import ./policy { appears_in, is_ending }

part proofs/fragments

pub type Fragments {
  pub readonly banned: ProofOnly<List<List<Char>>>,
  whole: Set<List<Char>>,
  beginnings: Set<List<Char>>,
  characters: Set<Char>,
}
  claim every text: List<Char> { @whole.has(text) == @banned.has(text) }
  claim every text: List<Char> { @beginnings.has(text) == begins_one(@banned, text) }
  claim every fragment in @banned {
    fragment.size > 0 and every c in fragment { @characters.has(c) }
  }

pub fn Fragments.new(banned: [List<Char>]) -> Fragments {
  require every fragment in banned { fragment.size > 0 }
  claim result.banned == banned

  var whole = Set<List<Char>>(), beginnings = Set<List<Char>>(), characters = Set<Char>()
  for at, fragment in banned {
    invariant every text: List<Char> { whole.has(text) == banned[..at].has(text) }
    invariant every done in banned[..at] {
      every c in done { characters.has(c) }
    }

    whole.add(fragment)
    characters.extend(fragment)
    for end in 1..fragment.size {
      invariant every text: List<Char> {
        beginnings.has(text)
          == (begins_one(banned[..at], text)
            or (0 < text.size < end and text == fragment[..text.size]))
      }

      beginnings.add(fragment[..end])
    }
  }

  Fragments { banned: proof_only(banned), whole, beginnings, characters }
}

// Returns none for a character that's in no fragment, since all of those act alike.
pub fn Fragments.relevant(self, c: Char) -> Char? {
  claim stands_for(@banned, result, c)

  if @characters.has(c) { c } else { none }
}

fn Fragments.ends_with_whole(self, text: [Char]) -> Bool {
  claim result == ends_with_one(@banned, text)

  for start in 0..text.size {
    invariant every fragment in @banned {
      fragment.size <= text.size - start or not is_ending(fragment, text)
    }

    if @whole.has(text[start..]) { return true }
  }

  false
}

fn Fragments.tail_of(self, text: [Char]) -> List<Char> {
  claim is_tail(@banned, result, text)

  for start in 0..text.size {
    if @beginnings.has(text[start..]) { return copy text[start..] }
  }

  []
}

// Returns the tail after one more character, or none if that completes a fragment.
pub fn Fragments.tail_after(self, tail: [Char], relevant: Char?) -> List<Char>? {
  claim every c: Char {
    if stands_for(@banned, relevant, c) { is_next_tail(@banned, result, tail + [c]) }
  }

  c = relevant else return []
  var text = copy tail
  text.push(c)
  if @ends_with_whole(text) { none } else { @tail_of(text) }
}
