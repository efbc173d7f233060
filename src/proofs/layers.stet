// Why the layers that are held are right, and few.
part of layers

pub spec fn Layers.are_right(self, machine: Machine) -> Bool {
  every at, layer in @kept { counting.is_right(machine, layer, @lefts[at]) }
    and every at, layer in @recounted { counting.is_right(machine, layer, @gap_after + at + 1) }
}

proof fn roots_grow(low: Int, high: Int) {
  require 0 <= low <= high <= Int.max_value()
  claim low.isqrt() <= high.isqrt()
}

// Says that `count` is no more than twice the square root of `length`.
spec fn is_few(count: Int, length: Int) -> Bool { count <= 0 or count * count <= 4 * length }

proof fn wide_gaps_are_few(count: Int, before: Size, after: Size) {
  require is_few(count, before), after - before > after.isqrt()
  claim is_few(count + 1, after)
}

proof fn few_by_root(count: Int, length: Size, counted_to: Size) {
  require is_few(count, length), length <= counted_to
  claim count <= 2 * counted_to.isqrt() + 1
}

proof fn Layers.few_are_held(self) {
  claim are_within(@kept + @recounted, default_allowance, @counted_to())

  if @kept.size >= 2 {
    few_by_root(@kept.size - 2 - @fitting, @lefts[@kept.size - 2], @counted_to())
  }
}
