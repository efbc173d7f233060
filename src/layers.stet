// Holds the layers of counts for a numbering, in limited memory. All of them are kept while they
// fit in an allowance. After that only some are, and a gap is counted again when it's needed.
import ./counting { Layer }
import ./machine { Machine }

part proofs/layers

// How many bytes may go on keeping every layer, which is what makes a lookup quick.
pub const default_allowance = 512 * 1024 * 1024

// Tests allow less, so that small policies have gaps too.
pub type Allowance = Int where 0 <= it <= default_allowance

// Each count is a list of 8-byte limbs, and the list itself takes 24, as does a row.
// This leaves out what the allocator adds, so no layer is dropped until the program really takes
// more than the allowance.
spec fn bytes_in(layer: Layer) -> Int {
  claim result >= 0

  layer.rows.sum(row => 24 + row.sum(ways => 24 + 8 * ways.limbs.size))
}

fn measure(layer: Layer) -> Int {
  claim result == bytes_in(layer)

  layer.rows.sum(row => 24 + row.sum(ways => 24 + 8 * ways.limbs.size))
}

// Says that the layers fit in the allowance, apart from a few: about three times the square root of
// the greatest length that has been counted.
pub spec fn are_within(held: [Layer], allowance: Int, counted_to: Size) -> Bool {
  beyond = 3 * counted_to.isqrt() + 3
  held[..max(held.size - beyond, 0)].sum(layer => bytes_in(layer)) <= allowance
}

pub type Layers {
  allowance: Allowance,
  kept: List<Layer>,            // those that fit and the next, then a few more, and the newest
  lefts: List<Size> = [0],      // for each kept layer, how many letters are left
  fitting: Size = 0,            // how many of the first layers are kept within the allowance
  used: Size = 0,               // the bytes in those
  recounted: List<Layer> = [],  // from the start of one gap
  gap_after: Size = 0,          // how many letters are left in the layer before that gap
}
  claim @fitting < @kept.size == @lefts.size and every at in 0..=@fitting { @lefts[at] == at }
  claim @kept[..@fitting].sum(layer => bytes_in(layer)) == @used <= @allowance
  claim every at in 1..@lefts.size {
    0 < @lefts[at] - @lefts[at - 1] <= @lefts[@lefts.size - 1].isqrt() + 1
  }
  claim every at, left in @lefts { at <= left }
  claim @kept.size < 2 or is_few(@kept.size - 2 - @fitting, @lefts[@kept.size - 2])
  claim @recounted.size <= @lefts[@lefts.size - 1].isqrt()
  claim @gap_after + @recounted.size <= @lefts[@lefts.size - 1]

// The most letters that any layer so far has been for.
pub fn Layers.counted_to(self) -> Size { @lefts[@lefts.size - 1] }

pub spec fn Layers.held(self) -> [Layer] {
  claim are_within(result, default_allowance, @counted_to()) by { @few_are_held() }

  @kept + @recounted
}

pub fn Layers.new(machine: Machine, allowance: Allowance) -> Layers {
  claim result.are_right(machine) and result.counted_to() == 0 and result.holds(0)

  layer = counting.first_layer(machine)
  proof counting.first_layer_is_right(machine, layer)
  Layers { allowance, kept: [layer] }
}

fn layer_after(machine: Machine, shorter: Layer, left: Size) -> Layer {
  proved require counting.is_right(machine, shorter, left)
  claim counting.is_right(machine, result, left + 1)

  longer = counting.next_layer(machine, shorter, left)
  proof counting.next_layer_is_right(machine, shorter, longer, left)
  longer
}

// Adds the layer for one more letter, which may take the place of the one before it.
pub fn Layers.add_next(edit self, machine: Machine) {
  proved require @are_right(machine)
  claim @are_right(machine) and @counted_to() == old @counted_to() + 1 and @holds(@counted_to())

  newest = @kept.size - 1
  left = @counted_to()
  longer = layer_after(machine, @kept[newest], left)
  bytes = measure(@kept[newest])
  if @fitting == left and bytes <= @allowance - @used {
    @fitting += 1
    @used += bytes
  } else if newest > @fitting and left - @lefts[newest - 1] <= left.isqrt() {
    // Gaps of about the square root balance what's kept against what one gap takes to fill.
    @kept.truncate(newest)
    @lefts.truncate(newest)
  } else if newest > @fitting {
    proof wide_gaps_are_few(newest - 1 - @fitting, @lefts[newest - 1], left)
  }

  proof roots_grow(left, left + 1)
  @kept.push(longer)
  @lefts.push(left + 1)
}

pub spec fn Layers.holds(self, left: Int) -> Bool {
  @lefts.has(left) or @gap_after < left <= @gap_after + @recounted.size
}

// Counts the layer for `left` letters again, unless it's held. A lookup asks for them from the
// longest down, so it fills each gap once.
pub fn Layers.restore(edit self, machine: Machine, left: Size) {
  proved require @are_right(machine), left <= @counted_to()
  claim @holds(left) and @are_right(machine) and @counted_to() == old @counted_to()

  // It counts no further than it was asked to, and not at all within the allowance.
  claim before layer_after(_, _, done) { done < left and left > old @fitting }
  claim never uses counting.next_layer except [layer_after]

  if left <= @fitting { return }

  at = @lefts.find_last_where(kept_left => kept_left <= left) else panic("the first layer is kept")
  start = @lefts[at]
  if start == left { return }

  if @gap_after != start {
    @recounted.clear()
    @gap_after = start
  }

  for done in start + @recounted.size..left {
    shorter = if done == start { @kept[at] } else { @recounted[done - start - 1] }
    @recounted.push(layer_after(machine, shorter, done))
  }
}

pub fn Layers.get(self, left: Size) -> read Layer {
  proved require @holds(left)
  claim every machine: Machine {
    if @are_right(machine) { counting.is_right(machine, result, left) }
  }

  if left <= @fitting { return @kept[left] }
  if @gap_after < left <= @gap_after + @recounted.size { return @recounted[left - @gap_after - 1] }
  @kept[@lefts.find(left) else panic("the layer is held")]
}
