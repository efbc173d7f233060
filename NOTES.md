# Notes

## Open questions about the spec
- **What is a limit on repeated characters?** It's taken to limit a run, the same character several
  times in a row, as PAM's `maxrepeat` does. There's no limit on a character's uses in all.
- **Are the lengths rules, to be removed and recounted?** The least length is. The greatest length
  and the classes aren't: they say which strings are in question, and without a greatest length
  there's seldom a finite count.
- **Does "without trial and error" cover the random number too?** No password is ever made and then
  thrown away. But random bits can't give an exactly even number below most totals in a fixed count
  of draws, so bits that come to the total or more are drawn again.

## Rules that must always hold
1. The total is exactly the number of passwords that my policy permits, however large it is.
2. Every number below the total gives a valid password, and no two give the same one.
3. Every valid password has a number, and no other string has one.
4. A rule is called redundant only when removing it leaves the count unchanged.
5. Every permitted password is as likely to be generated as any other.
6. An impossible policy generates nothing.
7. A policy line that can't be understood is refused, and never skipped or guessed at.
