# Notes

## Open questions about the spec
None.

## Rules that must always hold
1. The total is exactly the number of passwords that my policy permits, however large it is. A
   password that meets a choice of classes in several ways is counted once. The count at each length
   is exact too, so those from 0 to `max-length` add up to the total.
2. At any length, every number below the total gives a valid password, and no two give the same one.
3. Every valid password has a number, and no other string has one.
4. A rule is called redundant just when deleting its line leaves the count unchanged. That's the
   count over all lengths, even in a report on one.
5. Every permitted password is as likely to be generated as any other.
6. An impossible policy generates nothing.
7. A policy line that can't be understood is refused, and never skipped or guessed at.
8. No accepted policy has an easily misread character written directly in a class or a fragment, or
   in a class's name.
9. An `if-shorter-than N` line never changes which passwords of N or more characters are valid. Below
   N, it bars just what its rule would bar alone.
10. In `report --length N`, a row's "Passwords without it" is what `count --length N` prints once that
    line is deleted.
11. No accepted class has a dash alone between two words of its characters. Nor has it a range from one
    ASCII symbol to another that takes in a letter or digit, unless that's `!-~` or `!-@`, or has an
    end written as `\u{HEX}`.

## Other rules that a user would notice
- The empty password is valid, and counted, unless a rule bars it.
- A character is a Unicode code point, and bans match code points, with no normalization. So `ban é`
  permits `e` with a combining accent. `ban-any-case` uses simple case folding, so `ß` doesn't match
  `ss`, nor `şi` the Turkish `Şİ`.
- A policy can't name a control character, or any other that's unsafe to print, even inside a range.
  That includes the byte-order mark, which is dropped from the start of a file or of standard input.
  `\u{HEX}` can't give one either. So if one is also easily misread, as U+FEFF and U+202E are, the
  message names it and says to remove it, and offers no escape.
- A class has to be defined above the rules that name it. Its name can't begin like a range, so
  `a-zA-Z` and `x-ray` are both refused as names.
- A class's first word is its name, with no colon. So `class abc ABC` has just the three capitals.
- A dash inside a class's word is refused unless the word is one range, so `a-zA-Z` is an error.
  A dash alone is just a dash if it's the first or last word of a class's characters.
- A word that starts with `#` is refused unless it begins a comment line.
- A line ends with LF or CR LF. Any other line break inside it, such as a lone CR, is refused, even
  in a comment.
- A `max-length` above 10,000 is refused.
- `at-least-classes 0` still has to name a class, and `if-shorter-than 0` still has to have a good
  rule after it.
- A rule can't name a class twice. Two classes that have the same characters are still two, and one
  character supplies both.
- `max-repeat` limits a run, and not a character's uses in all.
- `max-repeat 0` is refused, since other tools read it as no limit.
- A fragment may have characters that are in no class. It then bans nothing.
- Rules that contradict each other aren't an error. `count` and `report` give a total of 0 and exit
  with 0, and a rule is still called redundant if the total is 0 without it too. A contradiction that
  only affects short passwords leaves the longer ones permitted.
- `max-length` and the classes say which strings are in question, so the report doesn't remove them
  and recount. Every other rule has its own row, and so does each ban line, however many there are.
  An `if-shorter-than` line is one rule, which is quoted whole and removed whole.
- Many bans or classes, or large numbers in rules, may be slow, and aren't refused. A number that's
  too large to matter doesn't slow a run, though one above 2^56 is refused in any rule.
- Rules are removed one at a time, so two that cover for each other are both called redundant. The
  report warns of that whenever it flags more than one.
- The report leaves out lengths that have no passwords, and shows the cost at the shortest length
  only if several lengths have some.
- In `report --length`, a rule that's needed only at other lengths costs "nothing", and isn't called
  redundant.
- A `--length` above 2^56 is refused by every command that takes one. A report writes the length with
  no commas.
- Above `max-length`, every row of `report --length` has a count of 0, since `max-length` is never
  removed.
- `generate` never makes a password and throws it away, but random bits that come to the total or
  more are drawn again.
- Very long passwords make `generate`, `password` and `number` slower, and are never refused for the
  memory that they'd take. Runs that fit in 500 MB aren't slowed to save memory.
- `number` reads passwords from standard input, to keep them out of the shell's history. It prints
  one line for each, which for an invalid one gives the first thing wrong and never the password.
  That's its length, then a character in no class, and then the first line that it breaks. A rule
  that doesn't apply at that length is never named.
