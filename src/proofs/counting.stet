// Why a layer holds the true number of ways to finish any prefix.
part of counting

pub spec fn ways_at(layer: Layer, owed: Int, recent: Int) -> Int {
  if 0 <= owed < layer.rows.size and 0 <= recent < layer.rows[owed].size {
    layer.rows[owed][recent].value()
  } else {
    0
  }
}

// The ways to finish after a letter of this kind, which the `recent` half reads as `symbol`.
spec fn ways_through(
  machine: Machine,
  shorter: Layer,
  owed: Int,
  recent: Int,
  kind: Int,
  symbol: Int,
) -> Int {
  ways_at(shorter, machine.owed.target(owed, kind), machine.recent.target(recent, symbol))
}

spec fn kind_part(machine: Machine, shorter: Layer, owed: Int, recent: Int, kind: Int) -> Int {
  (machine.kind_sizes.get(kind) else 0) * ways_through(machine, shorter, owed, recent, kind, kind)
}

spec fn rough_sum(machine: Machine, shorter: Layer, owed: Int, recent: Int) -> Int {
  range_list(0, machine.kind_sizes.size)
    .sum(kind => kind_part(machine, shorter, owed, recent, kind))
}

spec fn repeat_change(machine: Machine, shorter: Layer, owed: Int, recent: Int) -> Int {
  if not (0 <= recent < machine.recent.states.size) { return 0 }
  state = machine.recent.states[recent] else return 0
  kind = state.run_kind else return 0
  ways_through(machine, shorter, owed, recent, kind, machine.kind_sizes.size)
    - ways_through(machine, shorter, owed, recent, kind, kind)
}

spec fn exact_sum(machine: Machine, shorter: Layer, owed: Int, recent: Int) -> Int {
  rough_sum(machine, shorter, owed, recent) + repeat_change(machine, shorter, owed, recent)
}

pub spec fn is_first_layer(machine: Machine, layer: Layer) -> Bool {
  every owed in 0..machine.owed.states.size, recent in 0..machine.recent.states.size {
    ways_at(layer, owed, recent) == if machine.accepts(owed, recent) { 1 } else { 0 }
  }
}

pub spec fn is_next_layer(machine: Machine, shorter: Layer, layer: Layer, left: Size) -> Bool {
  every owed in 0..machine.extent_at(left + 1), recent in 0..machine.recent.states.size {
    ways_at(layer, owed, recent) == exact_sum(machine, shorter, owed, recent)
  }
}

// A layer knows nothing of min-length rules, so they're applied when it's read.
pub spec fn is_right_at(
  machine: Machine,
  layer: Layer,
  left: Int,
  place: Place,
  prefix: [Char],
) -> Bool {
  machine.policy.completions(prefix, left)
    == if machine.policy.allows_length(prefix.size + left) {
      ways_at(layer, place.owed, place.recent)
    } else {
      0
    }
}

// Says that the layer counts the ways to finish any prefix with `left` more letters.
pub spec fn is_right(machine: Machine, layer: Layer, left: Int) -> Bool {
  opaque
  every place: Place, prefix: Prefix {
    if machine.is_at(place, prefix.chars, prefix.chars.size + left)
        and prefix.chars.size + left <= machine.policy.max_length {
      is_right_at(machine, layer, left, place, prefix.chars)
    }
  }
}

pub proof fn read_layer(machine: Machine, layer: Layer, left: Int, place: Place, prefix: Prefix) {
  require is_right(machine, layer, left),
    machine.is_at(place, prefix.chars, prefix.chars.size + left)
  require prefix.chars.size + left <= machine.policy.max_length
  claim is_right_at(machine, layer, left, place, prefix.chars)
}

proof fn only_differences_matter(
  machine: Machine,
  shorter: Layer,
  owed: Int,
  recent: Int,
  like: Likeness,
) {
  require likeness.is_right(machine.recent, machine.kind_sizes.size, recent, like)
  claim rough_sum(machine, shorter, owed, recent)
    == rough_sum(machine, shorter, owed, like.earlier) + like.differing.sum(
      kind => kind_part(machine, shorter, owed, recent, kind)
        - kind_part(machine, shorter, owed, like.earlier, kind)
    )

  sum_of_differences(
    range_list(0, machine.kind_sizes.size),
    kind => machine.recent.target(recent, kind) != machine.recent.target(like.earlier, kind),
    kind => kind_part(machine, shorter, owed, recent, kind),
    kind => kind_part(machine, shorter, owed, like.earlier, kind),
  )
}

proof fn sum_of_differences(
  items: [Int],
  differs: fn(Int) -> Bool,
  f: fn(Int) -> Int,
  g: fn(Int) -> Int,
) {
  require every item in items { differs(item) or f(item) == g(item) }
  claim items.sum(f) == items.sum(g) + items.filter(differs).sum(item => f(item) - g(item))
}

// A sum over letters can be taken a kind at a time.
proof fn sum_by_kinds(kind_of: [Size], kinds: Int, f: fn(Int) -> Int) {
  require every kind in kind_of { kind < kinds }
  decreases kind_of.size
  claim kind_of.sum(kind => f(kind))
    == range_list(0, kinds).sum(kind => kind_of.count(other => other == kind) * f(kind))

  if kind_of.last() is some(last) {
    before = kind_of[..kind_of.size - 1]
    sum_by_kinds(before, kinds, f)
    sum_differs_at(
      range_list(0, kinds),
      last,
      kind => kind_of.count(other => other == kind) * f(kind),
      kind => before.count(other => other == kind) * f(kind),
    )
  }
}

// The ways to finish after this letter.
pub spec fn letter_part(machine: Machine, shorter: Layer, place: Place, letter: Int) -> Int {
  kind = machine.kind_of.get(letter) else return 0
  ways_through(machine, shorter, place.owed, place.recent, kind, kind)
    + if place.previous is some(previous) and previous == letter {
      repeat_change(machine, shorter, place.owed, place.recent)
    } else {
      0
    }
}

proof fn sum_by_letters(machine: Machine, shorter: Layer, place: Place) {
  require machine.has_place(place)
  claim exact_sum(machine, shorter, place.owed, place.recent)
    == range_list(0, machine.kind_of.size)
      .sum(letter => letter_part(machine, shorter, place, letter))

  letters = range_list(0, machine.kind_of.size)
  sum_by_kinds(
    machine.kind_of,
    machine.kind_sizes.size,
    kind => ways_through(machine, shorter, place.owed, place.recent, kind, kind),
  )
  prove rough_sum(machine, shorter, place.owed, place.recent) == letters.sum(
    letter => ways_through(
      machine,
      shorter,
      place.owed,
      place.recent,
      machine.kind_of[letter],
      machine.kind_of[letter],
    )
  )
  if place.previous is some(previous) and previous < letters.size {
    sum_differs_at(
      letters,
      previous,
      letter => letter_part(machine, shorter, place, letter),
      letter => ways_through(
        machine,
        shorter,
        place.owed,
        place.recent,
        machine.kind_of[letter],
        machine.kind_of[letter],
      ),
    )
  }
}

// The ways to finish after any letter from `start` up to `end`.
pub spec fn letters_part(
  machine: Machine,
  shorter: Layer,
  place: Place,
  start: Int,
  end: Int,
) -> Int {
  range_list(start, end).sum(letter => letter_part(machine, shorter, place, letter))
}

// A sum over shares can be taken a kind at a time too.
proof fn shares_by_kinds(shares: [Share], kinds: Int, f: fn(Int) -> Int) {
  require every share in shares { share.kind < kinds }
  decreases shares.size
  claim shares.sum(share => share.letters * f(share.kind))
    == range_list(0, kinds).sum(kind => stretches.letters_in(shares, kind) * f(kind))

  if shares.last() is some(last) {
    before = shares[..shares.size - 1]
    shares_by_kinds(before, kinds, f)
    sum_differs_at(
      range_list(0, kinds),
      last.kind,
      kind => stretches.letters_in(shares, kind) * f(kind),
      kind => stretches.letters_in(before, kind) * f(kind),
    )
  }
}

proof fn sum_over_letters(machine: Machine, shorter: Layer, place: Place, start: Int, end: Int) {
  require machine.has_place(place), 0 <= start <= end <= machine.kind_of.size
  decreases end - start
  claim letters_part(machine, shorter, place, start, end)
    == machine.kind_of[start..end].sum(
      kind => ways_through(machine, shorter, place.owed, place.recent, kind, kind)
    )
      + if place.previous is some(last) and start <= last < end {
        repeat_change(machine, shorter, place.owed, place.recent)
      } else {
        0
      }

  if start < end { sum_over_letters(machine, shorter, place, start, end - 1) }
}

proof fn sum_by_shares(machine: Machine, shorter: Layer, place: Place, stretch: Stretch) {
  require machine.has_place(place), stretches.is_right(machine, stretch)
  claim letters_part(machine, shorter, place, stretch.start, stretch.end)
    == stretch.shares.sum(
      share => share.letters
        * ways_through(machine, shorter, place.owed, place.recent, share.kind, share.kind)
    )
      + if place.previous is some(last) and stretch.start <= last < stretch.end {
        repeat_change(machine, shorter, place.owed, place.recent)
      } else {
        0
      }

  kinds = machine.kind_of[stretch.start..stretch.end]
  sum_over_letters(machine, shorter, place, stretch.start, stretch.end)
  sum_by_kinds(
    kinds,
    machine.kind_sizes.size,
    kind => ways_through(machine, shorter, place.owed, place.recent, kind, kind),
  )
  shares_by_kinds(
    stretch.shares,
    machine.kind_sizes.size,
    kind => ways_through(machine, shorter, place.owed, place.recent, kind, kind),
  )
}

// The shorter layer is right for the prefix with any one more letter.
pub proof fn read_letter(
  machine: Machine,
  shorter: Layer,
  left: Size,
  place: Place,
  prefix: [Char],
  letter: Size,
) {
  require is_right(machine, shorter, left), letter < machine.policy.alphabet.size
  require machine.is_at(place, prefix, prefix.size + left + 1),
    prefix.size + left + 1 <= machine.policy.max_length
  claim machine.policy.completions(prefix + [machine.policy.alphabet[letter]], left)
    == if machine.policy.allows_length(prefix.size + left + 1) {
      letter_part(machine, shorter, place, letter)
    } else {
      0
    }

  machine.step_is_right(place, prefix, prefix.size + left + 1, letter)

  // The letter leads to the longer prefix's place, for which the layer is right.
  read_layer(machine, shorter, left, machine.step(place, letter), Prefix {
    chars: prefix + [machine.policy.alphabet[letter]],
  })
}

pub proof fn first_layer_is_right(machine: Machine, layer: Layer) {
  require is_first_layer(machine, layer)
  claim is_right(machine, layer, 0)

  prove every place: Place, prefix: Prefix {
    if machine.is_at(place, prefix.chars, prefix.chars.size)
        and prefix.chars.size <= machine.policy.max_length {
      is_right_at(machine, layer, 0, place, prefix.chars)
    }
  } by {
    machine.accepts_the_permitted(place, prefix.chars)
  }
}

proof fn next_layer_is_right_at(
  machine: Machine,
  shorter: Layer,
  layer: Layer,
  left: Size,
  place: Place,
  prefix: [Char],
) {
  require is_right(machine, shorter, left), is_next_layer(machine, shorter, layer, left)
  require machine.is_at(place, prefix, prefix.size + left + 1),
    prefix.size + left + 1 <= machine.policy.max_length
  claim is_right_at(machine, layer, left + 1, place, prefix)

  policy = machine.policy
  is_allowed = policy.allows_length(prefix.size + left + 1)

  // The place is within the extent, so the layer has a row for it.
  machine.place_is_within_extent(place, Prefix { chars: prefix }, prefix.size + left + 1, left + 1)
  sum_by_letters(machine, shorter, place)
  prove every letter in 0..policy.alphabet.size {
    policy.completions(prefix + [policy.alphabet[letter]], left)
      == if is_allowed { letter_part(machine, shorter, place, letter) } else { 0 }
  } by {
    read_letter(machine, shorter, left, place, prefix, letter)
  }
}

pub proof fn next_layer_is_right(machine: Machine, shorter: Layer, layer: Layer, left: Size) {
  require is_right(machine, shorter, left), is_next_layer(machine, shorter, layer, left)
  claim is_right(machine, layer, left + 1)

  prove every place: Place, prefix: Prefix {
    if machine.is_at(place, prefix.chars, prefix.chars.size + left + 1)
        and prefix.chars.size + left + 1 <= machine.policy.max_length {
      is_right_at(machine, layer, left + 1, place, prefix.chars)
    }
  } by {
    next_layer_is_right_at(machine, shorter, layer, left, place, prefix.chars)
  }
}

pub proof fn counts_add_up(policy: Policy, counts: [Nat], length: Int) {
  require 0 <= length <= counts.size
  require every size, count in counts { count.value() == policy.completions([], size) }
  claim counts[..length].sum(count => count.value()) == policy.count_shorter_than(length)
}
