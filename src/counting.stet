// Counts passwords, by counting the ways to finish one from each state of the machine.
import big { Nat }
import ./likeness { Likeness }
import ./machine { Machine, Place }
import ./policy { Policy, Prefix, agreement_keeps_the_count, none_are_too_long }
import ./stretches { Share, Stretch }

part proofs/counting

// `rows[owed][recent]` is how many ways there are to finish with some fixed number of letters.
// There are only rows within the machine's extent for that many, and those lead to no others.
//
// This is a record because a borrowed list is a slice, which would be copied to pass it as a list.
pub data Layer { rows: List<List<Nat>> }

// The layer for no more letters.
pub fn first_layer(machine: Machine) -> Layer {
  claim is_first_layer(machine, result)

  rows = List.filled_by(machine.owed.states.size, owed => {
    List.filled_by(machine.recent.states.size, recent => {
      Nat.from_u64(if machine.accepts(owed, recent) { 1 } else { 0 })
    })
  })

  Layer { rows }
}

// Counts the ways to finish that begin with one of these letters, as if it never repeated the last.
// Such a count is called *rough*.
inline fn rough_for_share(
  machine: Machine,
  shorter: Layer,
  owed: Size,
  recent: Size,
  share: Share,
) -> Nat {
  claim result.value()
    == share.letters * ways_through(machine, shorter, owed, recent, share.kind, share.kind)

  Share { kind, letters } = share
  each_letter = shorter.rows[machine.owed.next[owed][kind]][machine.recent.next[recent][kind]]
  if letters == 1 { each_letter } else { each_letter.mul(Nat.from_u64(u64(letters))) }
}

fn rough_for_kind(machine: Machine, shorter: Layer, owed: Size, recent: Size, kind: Size) -> Nat {
  claim result.value() == kind_part(machine, shorter, owed, recent, kind)

  rough_for_share(machine, shorter, owed, recent, Share { kind, letters: machine.kind_sizes[kind] })
}

fn rough_from_scratch(machine: Machine, shorter: Layer, owed: Size, recent: Size) -> Nat {
  claim result.value() == rough_sum(machine, shorter, owed, recent)

  var ways = Nat.zero()
  for kind in 0..machine.kind_sizes.size {
    ways = ways.add(rough_for_kind(machine, shorter, owed, recent, kind))
  }

  ways
}

// Takes a count that has `before` as a part, and puts `after` in that part's place.
fn exchanged(whole: Nat, before: Nat, after: Nat) -> Nat {
  claim result.value() == whole.value() - before.value() + after.value()

  whole.add(after).checked_sub(before) else panic("a part is no more than the whole")
}

// `earlier` is the rough count of the state that this one is like.
fn rough_from_likeness(
  machine: Machine,
  shorter: Layer,
  owed: Size,
  recent: Size,
  like: Likeness,
  earlier: Nat,
) -> Nat {
  proved require likeness.is_right(machine.recent, machine.kind_sizes.size, recent, like)
  proved require earlier.value() == rough_sum(machine, shorter, owed, like.earlier)
  claim result.value() == rough_sum(machine, shorter, owed, recent)

  var ways = copy earlier
  for at, kind in like.differing {
    invariant ways.value()
      == earlier.value() + like.differing[..at].sum(
        done => kind_part(machine, shorter, owed, recent, done)
          - kind_part(machine, shorter, owed, like.earlier, done)
      )

    before = rough_for_kind(machine, shorter, owed, like.earlier, kind)
    ways = exchanged(ways, before, rough_for_kind(machine, shorter, owed, recent, kind))
  }

  proof only_differences_matter(machine, shorter, owed, recent, like)
  ways
}

// Returns the rough count for each state of the `recent` half.
fn rough_row(machine: Machine, shorter: Layer, owed: Size) -> List<Nat> {
  claim result.size == machine.recent.states.size
  claim every recent, ways in result { ways.value() == rough_sum(machine, shorter, owed, recent) }

  var row = List<Nat>()
  for recent, entry in machine.likenesses {
    invariant row.size == recent
      and every done, ways in row { ways.value() == rough_sum(machine, shorter, owed, done) }

    row.push(
      if entry is some(like) {
        rough_from_likeness(machine, shorter, owed, recent, like, row[like.earlier])
      } else {
        rough_from_scratch(machine, shorter, owed, recent)
      }
    )
  }

  row
}

// One of the letters in `rough` does repeat the last, so this moves it to where it really leads.
fn with_repeat(machine: Machine, shorter: Layer, owed: Size, recent: Size, rough: Nat) -> Nat {
  claim result.value() == rough.value() + repeat_change(machine, shorter, owed, recent)

  kind = machine.run_kind(recent) else return rough
  after = shorter.rows[machine.owed.next[owed][kind]]
  next = machine.recent.next[recent]
  exchanged(rough, after[next[kind]], after[next[machine.repeat_symbol()]])
}

fn next_row(machine: Machine, shorter: Layer, owed: Size) -> List<Nat> {
  claim result.size == machine.recent.states.size
  claim every recent, ways in result { ways.value() == exact_sum(machine, shorter, owed, recent) }

  rough = rough_row(machine, shorter, owed)
  List.filled_by(rough.size, recent => with_repeat(machine, shorter, owed, recent, rough[recent]))
}

// The layer for one more letter than `shorter`, which is for `left` letters.
pub fn next_layer(machine: Machine, shorter: Layer, left: Size) -> Layer {
  claim is_next_layer(machine, shorter, result, left)

  Layer { rows: List.filled_by(machine.extent(left + 1), owed => next_row(machine, shorter, owed)) }
}

// How many ways there are to go on from `place` with a letter of the stretch, and then finish.
pub fn ways_within(machine: Machine, shorter: Layer, place: Place, stretch: Stretch) -> Nat {
  proved require machine.has_place(place), stretches.is_right(machine, stretch)
  claim result.value() == letters_part(machine, shorter, place, stretch.start, stretch.end)

  var ways = Nat.zero()
  for share in stretch.shares {
    ways = ways.add(rough_for_share(machine, shorter, place.owed, place.recent, share))
  }

  proof sum_by_shares(machine, shorter, place, stretch)
  if place.previous is some(last) and stretch.start <= last < stretch.end {
    with_repeat(machine, shorter, place.owed, place.recent, ways)
  } else {
    ways
  }
}

// How many passwords have this length, given the layer for that many letters.
pub fn read_count(machine: Machine, policy: Policy, layer: Layer, length: Size) -> Nat {
  proved require identical(machine.policy, policy), length <= policy.max_length
  proved require is_right(machine, layer, length)
  claim result.value() == policy.completions([], length)

  start = machine.start(length)
  if length >= policy.min_length() { layer.rows[start.owed][start.recent] } else { Nat.zero() }
}

pub spec fn are_counts_of(policy: Policy, counts: [Nat]) -> Bool {
  counts.size == policy.max_length + 1
    and every length, count in counts { count.value() == policy.completions([], length) }
}

// How many passwords the policy permits of each length, from 0 to its greatest.
pub fn by_length(policy: Policy) -> List<Nat> {
  claim are_counts_of(policy, result)

  machine = Machine(policy)
  var layer = first_layer(machine), counts = List<Nat>()
  proof first_layer_is_right(machine, layer)
  for length in 0..policy.max_length + 1 {
    invariant counts.size == length and is_right(machine, layer, max(length - 1, 0))

    if length > 0 {
      spec shorter = layer
      layer = next_layer(machine, layer, length - 1)
      proof next_layer_is_right(machine, shorter, layer, length - 1)
    }

    counts.push(read_count(machine, policy, layer, length))
  }

  counts
}

pub fn sum(counts: [Nat]) -> Nat {
  claim result.value() == counts.sum(count => count.value())

  var so_far = Nat.zero()
  for count in counts { so_far = so_far.add(count) }
  so_far
}

// How many passwords the policy permits.
pub fn total(policy: Policy) -> Nat {
  claim result.value() == policy.count()

  sum(by_length(policy))
}

// How many passwords of this length the policy permits.
pub fn of_length(policy: Policy, length: Size) -> Nat {
  claim result.value() == policy.completions([], length)

  // It pays for no longer passwords, and for none at all if the length is too great.
  claim before by_length(counted) { counted.max_length == length <= policy.max_length }
  claim never uses next_layer except [by_length]

  if length > policy.max_length {
    proof none_are_too_long(policy, [], length)
    return Nat.zero()
  }

  narrowed = policy.with_length(length)
  proof agreement_keeps_the_count(policy, narrowed, [], length)
  by_length(narrowed)[length]
}
