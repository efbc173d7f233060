# Reviews

## 2027-01-07, at 929697b
One bug was found, in time and memory. No count, cost, number or password was wrong.

### What was tried
- 4,000 random small policies, with every kind of rule, against a separate listing of every string:
  all five commands, with and without `--length`, down to each rule's row and each reason for
  "invalid". They had overlapping classes, repeated rules, escapes, CR LF and a byte-order mark.
- 150 random policies on 94 characters: the lengths add up to the total, a row's recount is the count
  with its line deleted, and generated passwords come back through `number` and `password`.
- Odd values of `--length`, numbers up to 2^56, pasted and damaged policy text, a policy from a pipe,
  a 200 MB line of input, and closed or full output.
- `max-length 10000`, 850,000 characters, tiers at 4,096 with tables dropped and counted again, and
  220,000 draws from 22 passwords, which were even.

### Bug: a short password isn't cheap under a larger `max-length`
    class lower a-z
    class upper A-Z
    class digit 0-9
    class symbol !-/ :-@ [-` {-~
    min-length 8
    max-length 100
    at-most 50 lower
    at-most 50 upper
    at-most 50 digit
    at-most 50 symbol

**Input:** `echo 'Abcdef1!' | passcount number POLICY`, with the policy above.

**Right answer:** 2120459501948804, at once and in a few megabytes. README.md (Size) says that
`password` and `number` "only pay for lengths up to the one in question, so a short one is cheap under
any `max-length`", and the ticket on long passwords asked for that. Large numbers in rules may be
slow, but none of these can matter at 8 characters. `generate --length 8` takes 0.01 s on this file,
and so does the same `number` with `max-length 50`.

**What it did:** it printed that number after 48 s, and took 5 GB. Refusing the line `short` took 5 s
and 2.5 GB.

`password` does it too. Give examples/office.policy `max-length 64`, and `at-most 32` for each of its
four classes. `password POLICY 0` had printed nothing when it was stopped at 25 s and 9.5 GB. With
`max-length 32` it prints `!!"!!0Aa` in 0.01 s, and `count --length 8` takes 0.01 s under either.

### For the owner to decide
Each of these follows README.md or NOTES.md, but could hurt a user. The first four exit with 0 and no
warning, and were tried at a length of exactly 8.

1. **Should three symbols with a dash in the middle be a range?** `class symbol .-_` is 50 characters,
   with every digit and capital. Beside classes for `a-z` and `0-9`, `assword1` then meets
   `at-least 1 symbol`, and `report` calls that rule redundant if a digit is required too. `+-=` also
   takes in the digits.
2. **Should a dash that's a word of its own be accepted?** `class lower a - z` is three characters, so
   `count` gives 6,561 and `generate` printed `-az-a-az`. That's the harm that the en dash did.
3. **Should other programs' comments and quotes be taken as characters?** With
   `class digit 0-9 // digits`, `password` meets `at-least 1 digit`. With `ban "pass"` and only
   letters, `password` is valid.
4. **Should more invisible characters count as easily misread?** A variation selector (U+FE0F, which
   comes with pasted emoji) after `ban pass` leaves `password` valid, and `report` calls the ban
   redundant. U+034F and U+3164 are accepted in a fragment too.
5. **Is "nothing" the right cost in `report --length`** for a rule that's only needed at other lengths?
   This is the open question in NOTES.md. It seems the safer reading.

Already settled by the owner, and unchanged: `ban-any-case şi` permits `Şİ`, and `class abc def` has
just three characters.

## 2027-01-07, at d447c71
A second review of the same code, so the bug above is still open. Two more were found, both in time or
memory. No count, number or password was wrong.

### What was tried
- Every code point: all 1,111,856 that a class may hold get the right `number`, and 192 easily misread
  ones are refused by name in a class and in both kinds of ban. `ban-any-case` agrees with Python's
  case folding on each of 2,927 cased characters.
- The three examples cut short at every byte, and 5,000 copies with a few bytes changed. None crashed,
  and none of the 5,000 got a control character into a report or a message.
- A policy through a link, with an odd file name, in UTF-16, twice in one file, and a report as a
  policy. `number` on a terminal, driven a line at a time through pipes, and with its input closed.
  Repeated, misplaced and misspelled options, and small runs under `ulimit -v`.
- Many passwords at once from large alphabets, rules for short passwords under a long `max-length`,
  very long fragments, and `report` with many rules at `max-length 10000`.

The times below were taken with up to three runs going at once, on four cores.

### Bug 1: rules for short passwords make long ones 25 times slower
    class lower a-z
    class upper A-Z
    class digit 0-9
    class symbol !-/ :-@ [-` {-~
    min-length 8
    max-length 4096
    if-shorter-than 20 at-most 12 lower
    if-shorter-than 20 at-most 12 upper
    if-shorter-than 20 at-most 12 digit
    if-shorter-than 20 at-most 12 symbol

**Input:** `passcount generate POLICY --length 4096 -n 200`, with the policy above.

**Right answer:** 200 passwords in seconds, and in little memory. Without the last four lines that
takes 8 s and 13 MB, and `count --length 4096` prints the same number. With them, `count` takes just
1 s and 19 MB. Large numbers in rules may be slow, but README.md (Size) says that after
`if-shorter-than N` "all of that goes only for lengths below N", and that longer lengths only have to
tell the rule's classes apart.

**What it did:** it printed them after 202 s, and took 623 MB. With `max-length 1024`,
`generate -n 1000` took 45 s and 557 MB, against 3 s and 14 MB without those lines.

### Bug 2: a large alphabet makes each password slow
    class lower a-z
    class upper A-Z
    class digit 0-9
    class symbol !-/ :-@ [-` {-~
    class han \u{4E00}-\u{9FFF}
    min-length 8
    max-length 64

**Input:** `passcount generate POLICY -n 10000`, with the policy above.

**Right answer:** 10,000 passwords in seconds. No rule tells one character from another, `count` takes
0.01 s, and the same run takes 0.8 s without `class han`. Policies that permit Unicode are common, and
neither README.md nor NOTES.md has the alphabet's size among the things that may be slow.

**What it did:** it took 139 s. `number` is as slow: with `at-least 1 digit` added, it took 15 s on
1,000 generated passwords. With every character that a class may hold, `generate -n 200` took 172 s,
where `count` takes 0.2 s.

### For the owner to decide
These go on from the list above. Each exits with 0 and no warning.

6. **Should a list of words on one ban line be taken as one fragment?** With
   `ban-any-case password,qwerty`, `password` is valid. A long list also looks like a hang: 500 words of
   six letters, joined by commas, made `count` take 131 s under `max-length 16`, though so long a
   fragment bans nothing. On 500 lines they take 0.03 s.
7. **Should other ways to write a range or a class be taken as characters?** `a..z`, `a…z`, `a～z`
   (U+FF5E) and `aーz` (U+30FC, which a Japanese keyboard gives for the dash) are each three characters,
   so `count` gives 6,561 at a length of 8, as it did for the en dash. With `class digit = 0-9`,
   `password=` meets `at-least 1 digit`.
8. **Should a range take in code points that Unicode hasn't assigned?** `class greek Α-Ω` counts 25
   capitals, where Greek has 24. At a length of 1, `password POLICY 17` prints U+03A2, which is on no
   keyboard, so `generate` can give a password that its user can't type.
9. **Should README.md say that `report`'s memory grows with the number of rules?** It says "a few
   [tables] for each core". Take the four classes, `max-length 10000`, and
   `if-shorter-than N at-least 1 CLASS` for each class and each N from 10 to 19. `count` takes 48 MB,
   and `report --length 12` takes 1.9 GB, or about 45 MB for each rule.

## What came of these
The three bugs have been fixed, and the files of items 1, 2 and 4 are now refused. The owner left the
other items as they are: README.md gives 3 and 6 to 9 as limits, and NOTES.md has 5 as a rule.
