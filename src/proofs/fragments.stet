// Why the tail is all that has to be kept of a prefix.
part of fragments

// Says that `text` is the start of a fragment, and is neither empty nor all of it.
pub spec fn begins_one(banned: [List<Char>], text: [Char]) -> Bool {
  any fragment in banned {
    0 < text.size < fragment.size and text == fragment[..text.size]
  }
}

// Says that `relevant` is the character, or else that no fragment has it.
pub spec fn stands_for(banned: [List<Char>], relevant: Char?, c: Char) -> Bool {
  if relevant is some(known) {
    known == c
  } else {
    every fragment in banned { fragment.size > 0 and not fragment.has(c) }
  }
}

pub spec fn has_one(banned: [List<Char>], text: [Char]) -> Bool {
  any fragment in banned { appears_in(fragment, text) }
}

pub spec fn ends_with_one(banned: [List<Char>], text: [Char]) -> Bool {
  any fragment in banned { is_ending(fragment, text) }
}

// Says that no longer ending of the text could grow into a fragment.
pub spec fn is_tail(banned: [List<Char>], tail: [Char], text: [Char]) -> Bool {
  is_ending(tail, text)
    and every start in 0..text.size - tail.size { not begins_one(banned, text[start..]) }
}

pub spec fn is_next_tail(banned: [List<Char>], next: List<Char>?, text: [Char]) -> Bool {
  some(tail) = next else return ends_with_one(banned, text)
  not ends_with_one(banned, text) and is_tail(banned, tail, text)
}

// Says that `state` is the prefix's tail, or is none if the prefix has a fragment in it.
pub spec fn tracks(banned: [List<Char>], state: List<Char>?, prefix: [Char]) -> Bool {
  opaque
  some(tail) = state else return has_one(banned, prefix)
  not has_one(banned, prefix) and is_tail(banned, tail, prefix)
}

// A fragment, or the start of one, that ends at the new character can't reach back past the tail.
proof fn starts_in_tail(
  banned: [List<Char>],
  tail: [Char],
  prefix: [Char],
  c: Char,
  fragment: [Char],
  size: Int,
) {
  require is_tail(banned, tail, prefix), banned.has(fragment), 0 <= size <= fragment.size
  require is_ending(fragment[..size], prefix + [c])
  claim size <= tail.size + 1

  if size > tail.size + 1 {
    start = prefix.size + 1 - size
    prove prefix[start..] == fragment[..size - 1]
  }
}

pub proof fn tail_is_enough(
  banned: [List<Char>],
  tail: List<Char>,
  prefix: [Char],
  c: Char,
  next: List<Char>?,
) {
  require tracks(banned, tail, prefix), is_next_tail(banned, next, tail + [c])
  claim tracks(banned, next, prefix + [c])

  prove every fragment in banned {
    appears_in(fragment, prefix + [c]) == is_ending(fragment, tail + [c])
  } by {
    if is_ending(fragment, prefix + [c]) {
      starts_in_tail(banned, tail, prefix, c, fragment, fragment.size)
    }
  }

  if next is some(kept) {
    prove every start in 0..prefix.size + 1 - kept.size {
      not begins_one(banned, (prefix + [c])[start..])
    } by {
      size = prefix.size + 1 - start

      if size <= tail.size + 1 {
        prove (prefix + [c])[start..] == (tail + [c])[tail.size + 1 - size..]
      }
    }
  }
}
