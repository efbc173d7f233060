# Notes

## Rules that must always hold
1. The total is exactly the number of passwords that the policy permits, however large it is. A
   password that meets a choice of classes in several ways is counted once. The count at each length
   is exact too, so those from 0 to `max-length` add up to the total.
2. The numbers below the total pair off with the valid passwords, however long those are. Each number
   gives a valid password, no two give the same one, every valid password has a number, and no other
   string has one.
3. A report says what deleting a rule's line would do. In `report --length N`, a row's "Passwords
   without it" is what `count --length N` then prints. A rule is called redundant just when the count
   over all lengths would be unchanged, even in a report on one length.
4. Every permitted password is as likely to be generated as any other, and an impossible policy
   generates nothing.
5. A policy line that can't be understood is refused, and never skipped or guessed at. So no accepted
   policy has any of these:
   - an easily misread character that's written directly in a class, a class's name or a fragment
   - a dash alone between two words of a class's characters
   - a range from one ASCII symbol to another that takes in a letter or digit, unless it's `!-~` or
     `!-@`, or has an end written as `\u{HEX}`.
6. An `if-shorter-than N` line never changes which passwords of N or more characters are valid. Below
   N, it bars just what its rule would bar alone.

## Other rules that a user would notice
**Reading a policy**
- A line ends with LF or CR LF. Any other line break inside it, such as a lone CR, is refused, even
  in a comment.
- A word that starts with `#` is refused unless it begins a comment line.
- A class has to be defined above the rules that name it. Its name can't begin like a range, so
  `a-zA-Z` and `x-ray` are both refused as names.
- A dash inside a class's word is refused unless the word is one range, so `a-zA-Z` is an error.
  A dash alone is just a dash if it's the first or last word of a class's characters.
- A policy can't name a control character, or any other that's unsafe to print, even inside a range.
  That includes the byte-order mark, which is dropped from the start of a file or of standard input.
  `\u{HEX}` can't give one either. So if one is also easily misread, as U+FEFF and U+202E are, the
  message names it and says to remove it, and offers no escape.
- `max-repeat 0` is refused, since other tools read it as no limit. `at-least-classes 0` has to name a
  class, and `if-shorter-than 0` has to have a good rule after it.
- A number above 2^56 is refused, in a rule or after `--length`. Below that, one that's too large to
  matter doesn't slow a run. Nothing is refused for the time or memory that it would take, apart from
  a `max-length` above its limit.

**Which passwords are valid**
- The empty password is valid, and counted, unless a rule bars it.
- A character is a Unicode code point, and bans match code points, with no normalization. So `ban é`
  permits `e` with a combining accent. `ban-any-case` uses simple case folding, so `ß` doesn't match
  `ss`, nor `şi` the Turkish `Şİ`.
- A fragment may have characters that are in no class. It then bans nothing.
- Two classes that have the same characters count as two, and one character supplies both.
- Rules that contradict each other aren't an error. `count` and `report` give a total of 0 and exit
  with 0, and a rule is called redundant if the total is 0 without it too. A contradiction that only
  affects short passwords leaves the longer ones permitted.

**What the commands print**
- `max-length` and the classes say which strings are in question, so the report doesn't remove them
  and recount, and above `max-length` every row of `report --length` has a count of 0. Every other
  line has its own row, however many there are. An `if-shorter-than` line is quoted whole and removed
  whole.
- Rules are removed one at a time, so two that cover for each other are both called redundant. The
  report warns of that whenever it flags more than one.
- The report leaves out lengths that have no passwords, and shows the cost at the shortest length
  only if several lengths have some. It writes a length with no commas.
- `number` reads passwords from standard input, to keep them out of the shell's history. For an
  invalid one it gives the first thing wrong, and never the password. That's its length, then a
  character in no class, and then the first line that it breaks. A rule that doesn't apply at that
  length is never named.
