// `banned` has spaces between its fragments.
fn tail_of(banned: Str, prefix: Str) -> Text? {
  fragments = Fragments(banned.words().map(word => word.char_list()))
  var tail = List<Char>()
  for c in prefix.chars { tail = try fragments.tail_after(tail, fragments.relevant(c)) }
  tail.map(c => "{c}").join("")
}

test tail_of {
  "", "abc"          => ""
  "abc", "xab"       => "ab"
  "abc", "abx"       => ""
  "abc", "abc"       => none
  "aab", "aaa"       => "aa"
  "aab", "aaab"      => none
  "abcd bcx", "abc"  => "abc"
  "abcd bcx", "abcx" => none
  "abcd bc", "abc"   => none
}
