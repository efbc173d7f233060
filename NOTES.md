# Notes

## Open questions about the spec
- **What is a limit on repeated characters?** It's taken to limit a run, the same character several
  times in a row, as PAM's `maxrepeat` does. There's no limit on a character's uses in all.
- **Are the lengths rules, to be removed and recounted?** The least length is. The greatest length
  and the classes aren't: they say which strings are in question, and without a greatest length
  there's seldom a finite count.
- **Does "without trial and error" cover the random number too?** No password is ever made and then
  thrown away. But random bits can't give an exactly even number below most totals in a fixed count
  of draws, so bits that come to the total or more are drawn again.
- **How long may a password be?** The spec gives no limit, but memory grows with the square of the
  length, and `max-length 1000000` used up a whole machine's. So a `max-length` above 10,000 is
  refused. That number is `greatest_max_length` in src/policy_file.stet, and no proof depends on it.
- **Should `generate` be slow, or refuse, where it now runs out of memory?** Without `--length` it
  keeps a table for every length, which README.md's Size shows can be gigabytes. It could keep fewer
  and work the rest out again for each password, or refuse above some size.
- **How many bans and minimums should it cope with?** `report` recounts for each rule, as the spec
  says, so a list of 1,000 common passwords takes many minutes. One row for the whole list would
  take seconds, but couldn't flag a single ban. Large minimums are slow in every command: with four
  of 30, `count` takes minutes and gigabytes. Nothing warns of either.
- **Should a character that's easily misread be refused?** Each is taken as written. So a no-break or
  zero-width space that's pasted after `ban pass` leaves `pass` permitted, with the ban called
  redundant, and one in a class's list joins the alphabet. `a–z` with an en dash is three characters.
  To refuse them would also bar a policy that means them.
- **Should a class's name be marked, as by a colon?** In `class abc ABC`, `abc` is taken for the name,
  so if the name was forgotten, those letters aren't counted. Only the report's `Characters` shows it.
- **Should a ban match other spellings of the same text?** It matches code points, with simple case
  folding. So `ban-any-case şi` permits the Turkish `Şİ`, and `ban é` permits `e` with a combining
  accent, if the classes have those.

## Rules that must always hold
1. The total is exactly the number of passwords that my policy permits, however large it is.
2. Every number below the total gives a valid password, and no two give the same one.
3. Every valid password has a number, and no other string has one.
4. A rule is called redundant only when removing it leaves the count unchanged.
5. Every permitted password is as likely to be generated as any other.
6. An impossible policy generates nothing.
7. A policy line that can't be understood is refused, and never skipped or guessed at.

## Other rules that a user would notice
- The empty password is valid, and counted, unless a rule bars it.
- A character is a Unicode code point, with no normalization. `ban-any-case` uses simple case
  folding, so `ß` doesn't match `ss`.
- A policy can't name a control character, or any other that's unsafe to print, even inside a range.
  That includes the byte-order mark, which is dropped from the start of a file or of standard input.
- A class has to be defined above the rules that name it. Its name can't begin like a range, so
  `a-zA-Z` and `x-ray` are both refused as names.
- A dash inside a class's word is refused unless the word is one range, so `a-zA-Z` is an error.
- A word that starts with `#` is refused unless it begins a comment line.
- A line ends with LF or CR LF. Any other line break inside it, such as a lone CR, is refused, even
  in a comment.
- `max-repeat 0` is refused, since other tools read it as no limit.
- A fragment may have characters that are in no class. It then bans nothing.
- Rules that contradict each other aren't an error. `count` and `report` give a total of 0 and exit
  with 0, and a rule is still called redundant if the total is 0 without it too.
- Rules are removed one at a time, so two that cover for each other are both called redundant. The
  report warns of that whenever it flags more than one.
- The report leaves out lengths that have no passwords, and shows the cost at the shortest length
  only if several lengths have some.
- `number` reads passwords from standard input, to keep them out of the shell's history. It prints
  one line for each, which for an invalid one gives the first thing wrong and never the password.
