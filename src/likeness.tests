import ./machine { Machine }
import ./policy_file

test "with many bans, a state differs from an earlier one in about one kind" {
  var text = "class digit 0-9\nmax-length 9\nmax-repeat 2\n"
  for n in 0..100 { text += "ban {(n * n * 7919 % 100_000).zero_pad(5)}\n" }
  found = Machine(policy_file.parse(text)).likenesses.filter_map(entry => entry)
  expect found.size > 200
  expect found.sum(entry => entry.differing.size) < 2 * found.size
}
