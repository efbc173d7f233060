import ./policy_file

const policy = "class x a-z\nclass y ab\nmax-length 300\nat-least 2 y\nmax-repeat 2\nban abc"

type Left = Int where 0 <= it <= 60

test "each layer comes back as it was, whatever the allowance and the order" (
  allowance: u16,
  wanted: List<Left>,
) {
  machine = Machine(policy_file.parse(policy))
  all = counting.all_layers(machine, 60)
  var layers = Layers(machine, allowance)
  for left in wanted {
    while layers.counted_to() < left { layers.add_next(machine) }
    layers.restore(machine, left)
    expect layers.get(left) == all[left]
  }
}

test "the layers that fit are all kept, and a walk down counts each of the others once at most" {
  machine = Machine(policy_file.parse(policy))
  all = counting.all_layers(machine, 300)
  fitting = each(0, 1, 100, 299, 300)
  var layers = Layers(machine, all[..fitting].sum(measure)), counted_again = 0
  for _ in 0..300 { layers.add_next(machine) }
  expect layers.kept[..fitting + 1] == all[..fitting + 1]

  for left in reverse 0..301 {
    (gap_after, size) = (layers.gap_after, layers.recounted.size)
    layers.restore(machine, left)
    counted_again += layers.recounted.size - (if layers.gap_after == gap_after { size } else { 0 })
    expect layers.kept.size + layers.recounted.size <= fitting + 54
  }

  expect counted_again == all.size - layers.kept.size
}
