// Limits the memory that layers of counts take.
import ./counting { Layer }

// How many bytes may go on keeping every layer, which is what makes a lookup quick.
pub const default_allowance = 512 * 1024 * 1024

// Each count is a list of 8-byte limbs, and the list itself takes 24.
pub spec fn bytes_in(layer: Layer) -> Int {
  layer.sum(row => row.sum(ways => 24 + 8 * ways.limbs.size))
}

// Says that the layers fit in the allowance, apart from a few: about three times the square root of
// the greatest length that has been counted.
pub spec fn are_within(held: [Layer], allowance: Int, reach: Size) -> Bool {
  beyond = 3 * reach.isqrt() + 3
  held[..max(held.size - beyond, 0)].sum(layer => bytes_in(layer)) <= allowance
}
