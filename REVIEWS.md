# Reviews

## 2027-01-07, at 929697b
One bug was found, in time and memory. No count, cost, number or password was wrong.

### What was tried
- 4,000 random small policies, with every kind of rule, against a separate listing of every string:
  all five commands, with and without `--length`, down to each rule's row and each reason for
  "invalid". They had overlapping classes, repeated rules, escapes, CR LF and a byte-order mark.
- 150 random policies on 94 characters: the lengths add up to the total, a row's recount is the count
  with its line deleted, and generated passwords come back through `number` and `password`.
- Odd values of `--length`, numbers up to 2^56, pasted and damaged policy text, a policy from a pipe,
  a 200 MB line of input, and closed or full output.
- `max-length 10000`, 850,000 characters, tiers at 4,096 with tables dropped and counted again, and
  220,000 draws from 22 passwords, which were even.

### Bug: a short password isn't cheap under a larger `max-length`
    class lower a-z
    class upper A-Z
    class digit 0-9
    class symbol !-/ :-@ [-` {-~
    min-length 8
    max-length 100
    at-most 50 lower
    at-most 50 upper
    at-most 50 digit
    at-most 50 symbol

**Input:** `echo 'Abcdef1!' | passcount number POLICY`, with the policy above.

**Right answer:** 2120459501948804, at once and in a few megabytes. README.md (Size) says that
`password` and `number` "only pay for lengths up to the one in question, so a short one is cheap under
any `max-length`", and the ticket on long passwords asked for that. Large numbers in rules may be
slow, but none of these can matter at 8 characters. `generate --length 8` takes 0.01 s on this file,
and so does the same `number` with `max-length 50`.

**What it did:** it printed that number after 48 s, and took 5 GB. Refusing the line `short` took 5 s
and 2.5 GB.

`password` does it too. Give examples/office.policy `max-length 64`, and `at-most 32` for each of its
four classes. `password POLICY 0` had printed nothing when it was stopped at 25 s and 9.5 GB. With
`max-length 32` it prints `!!"!!0Aa` in 0.01 s, and `count --length 8` takes 0.01 s under either.

### For the owner to decide
Each of these follows README.md or NOTES.md, but could hurt a user. The first four exit with 0 and no
warning, and were tried at a length of exactly 8.

1. **Should three symbols with a dash in the middle be a range?** `class symbol .-_` is 50 characters,
   with every digit and capital. Beside classes for `a-z` and `0-9`, `assword1` then meets
   `at-least 1 symbol`, and `report` calls that rule redundant if a digit is required too. `+-=` also
   takes in the digits.
2. **Should a dash that's a word of its own be accepted?** `class lower a - z` is three characters, so
   `count` gives 6,561 and `generate` printed `-az-a-az`. That's the harm that the en dash did.
3. **Should other programs' comments and quotes be taken as characters?** With
   `class digit 0-9 // digits`, `password` meets `at-least 1 digit`. With `ban "pass"` and only
   letters, `password` is valid.
4. **Should more invisible characters count as easily misread?** A variation selector (U+FE0F, which
   comes with pasted emoji) after `ban pass` leaves `password` valid, and `report` calls the ban
   redundant. U+034F and U+3164 are accepted in a fragment too.
5. **Is "nothing" the right cost in `report --length`** for a rule that's only needed at other lengths?
   This is the open question in NOTES.md. It seems the safer reading.

Already settled by the owner, and unchanged: `ban-any-case şi` permits `Şİ`, and `class abc def` has
just three characters.
