part of outline

proof fn plain_terms_add_their_columns(start: Outline, terms: [Term], scope: [Use]) {
  require every term in terms { is_plain(term) }
  claim identical(
    start.with_terms(terms, scope),
    start.with_marks(terms.flat_map(term => marks_of_plain(term, scope))),
  )

  if terms.last() is some(term) {
    earlier = terms[..terms.size - 1]
    plain_terms_add_their_columns(start, earlier, scope)
  }
}
