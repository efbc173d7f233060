// Terms and facts that the other modules' proofs share.
part of policy

// How many times in a row the text's last character appears at its end.
pub spec fn last_run(text: [Char]) -> Int {
  claim 0 <= result <= text.size and (result == 0) == (text.size == 0)
  claim every i in text.size - result..text.size { text[i] == text[text.size - 1] }
  claim if result < text.size { text[text.size - result - 1] != text[text.size - 1] }

  if text.size == 0 { return 0 }
  before = text[..text.size - 1]
  if before.last() == text[text.size - 1] { last_run(before) + 1 } else { 1 }
}

pub spec fn is_ending(part: [Char], text: [Char]) -> Bool {
  part.size <= text.size and text[text.size - part.size..] == part
}

// `every prefix: Prefix` ranges over texts of any length.
pub spec data Prefix { chars: List<Char> }

// Says that this is `whole`, but for a max-length that's no higher.
pub spec fn Policy.is_shortened_from(self, whole: Policy) -> Bool {
  identical(self, Policy { ..whole, max_length: @max_length }) and @max_length <= whole.max_length
}

pub proof fn letters_are_in_order(alphabet: Alphabet, a: Int, b: Int) {
  require 0 <= a < alphabet.size, 0 <= b < alphabet.size
  claim (a < b) == (alphabet[a] < alphabet[b]) and (a == b) == (alphabet[a] == alphabet[b])
}

pub proof fn none_are_too_long(policy: Policy, prefix: [Char], left: Int) {
  require left >= 0, prefix.size + left > policy.max_length
  decreases left
  claim policy.completions(prefix, left) == 0

  if left > 0 {
    prove every at in 0..policy.alphabet.size {
      policy.completions(prefix + [policy.alphabet[at]], left - 1) == 0
    } by {
      none_are_too_long(policy, prefix + [policy.alphabet[at]], left - 1)
    }
  }
}

// Two policies that permit the same passwords of one length have the same counts for that length.
pub proof fn agreement_keeps_the_count(a: Policy, b: Policy, prefix: [Char], left: Int) {
  require a.alphabet == b.alphabet, left >= 0
  require every password: Prefix {
    if password.chars.size == prefix.size + left {
      a.permits(password.chars) == b.permits(password.chars)
    }
  }

  decreases left
  claim a.completions(prefix, left) == b.completions(prefix, left)

  if left > 0 {
    prove every at in 0..a.alphabet.size {
      a.completions(prefix + [a.alphabet[at]], left - 1)
        == b.completions(prefix + [b.alphabet[at]], left - 1)
    } by {
      agreement_keeps_the_count(a, b, prefix + [a.alphabet[at]], left - 1)
    }
  }
}
