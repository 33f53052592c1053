// The name of a schema, a table or a column. It can only be made from a string that's written in
// the caller's source. It's kept as a Text because only a trusted package may store a Literal.
pub type Name { pub readonly spelling: Text }

pub fn Name.new(written: Literal) -> Name { Name { spelling: "{written}" } }

Name is Shown {
  fn text(self) -> Text { @spelling }
}
