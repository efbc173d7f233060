// Watches for banned fragments, a character at a time. All that it keeps of a prefix is its *tail*,
// the longest ending that could still grow into a fragment.

pub type Fragments {
  whole: Set<List<Char>>,
  beginnings: Set<List<Char>>,  // Each of these is shorter than its fragment.
  characters: Set<Char>,
}

pub fn Fragments.new(banned: [List<Char>]) -> Fragments {
  require every fragment in banned { fragment.size > 0 }

  var whole = Set<List<Char>>(), beginnings = Set<List<Char>>(), characters = Set<Char>()
  for fragment in banned {
    whole.add(fragment)
    characters.extend(fragment)
    for end in 1..fragment.size { beginnings.add(fragment[..end]) }
  }

  Fragments { whole, beginnings, characters }
}

// Returns none for a character that's in no fragment, since all of those act alike.
pub fn Fragments.relevant(self, c: Char) -> Char? {
  if @characters.has(c) { c } else { none }
}

// Returns the tail after one more character, or none if that completes a fragment.
pub fn Fragments.tail_after(self, tail: [Char], relevant: Char?) -> List<Char>? {
  c = relevant else return []
  var text = copy tail
  text.push(c)
  for start in 0..text.size {
    if @whole.has(text[start..]) { return none }
  }

  for start in 0..text.size {
    if @beginnings.has(text[start..]) { return copy text[start..] }
  }

  []
}
