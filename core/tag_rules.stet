// Which tags can be written, and how. The claims about tags are written in these terms, which are
// never compiled and call none of the code that they judge.

pub spec fn is_allowed(words: Str) -> Bool {
  not words.contains("*/") and not words.contains("/*") and not words.has(0)
}

pub spec fn comment_of(words: Str) -> [u8] {
  if words.size == 0 { [] } else { "/* ".bytes + words.bytes + " */ ".bytes }
}

// Whether a database reads this as one whole comment and a space, even if it nests comments or
// stops at a NUL.
pub spec fn is_one_comment(text: [u8]) -> Bool {
  text.size >= 5 and text[text.size - 1] == ' ' and every at in 0..text.size - 1 {
    text[at] != 0
      and (text[at] == '/' and text[at + 1] == '*') == (at == 0)
      and (text[at] == '*' and text[at + 1] == '/') == (at == text.size - 3)
  }
}

pub proof fn allowed_tag_is_one_comment(words: Str) {
  require words.size > 0, is_allowed(words)
  claim is_one_comment(comment_of(words))

  // No pair of the tag's own bytes is a mark, and the spaces keep its ends from making one.
  prove every at in 0..words.size - 1 {
    not (words[at] == '/' and words[at + 1] == '*')
      and not (words[at] == '*' and words[at + 1] == '/')
  }
}
