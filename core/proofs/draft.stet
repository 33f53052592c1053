part of draft

proof fn start_has_the_values(draft: Draft, size: Int, value: Value) {
  require 0 <= size <= draft.pieces.size

  spec count = draft.pieces[..size].count(piece => piece is :placeholder(_))
  claim count <= draft.values.size
    and binds(marks_of(draft.pieces[..size], draft.values), value)
      == has_value(draft.values[..count], value)

  if size > 0 { start_has_the_values(draft, size - 1, value) }
}

proof fn later_value_is_ignored(pieces: [Piece], values: [Value], later: Value) {
  require every piece in pieces {
    if piece is :placeholder(number) { number <= values.size }
  }

  claim identical(marks_of(pieces, values + [later]), marks_of(pieces, values))

  if pieces.last() is some(last) {
    later_value_is_ignored(pieces[..pieces.size - 1], values, later)
  }
}
