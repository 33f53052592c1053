// The caller's words for the comment that starts a statement. They're part of the SQL text, so like
// a name, a tag can only be made from a string that's written in the caller's source.
import ./problem { Problem }
import ./tag_rules { allowed_tag_is_one_comment, comment_of, is_allowed, is_one_comment }

pub type Tag { pub readonly words: Text }

pub const no_tag = Tag { words: "" }

pub fn Tag.new(written: Literal) -> Tag { Tag { words: "{written}" } }

// What goes before the statement.
pub fn Tag.comment(self) -> Text fails Problem {
  claim succeeds == is_allowed(@words)
  claim if succeeds { result == comment_of(@words) }

  // Whatever those rules say, no tag is run as SQL, or hides any of the statement.
  claim if succeeds { result.is_empty() or is_one_comment(result.bytes) }

  // SQL has no escapes in a comment. `*/` would end it early, `/*` would open another in Postgres,
  // and a NUL would end the whole text.
  if @words.contains("*/") or @words.contains("/*") or @words.has(0) { fail :unsafe_tag(@words) }
  if @words.is_empty() { return "" }

  proof allowed_tag_is_one_comment(@words)
  "/* {@words} */ "
}
