// A statement that's being written. This is the only module that makes placeholders, and it keeps
// them in step with their values.

part proofs/draft

import json { Json }
import ./dialect { Dialect }
import ./name { Name }
import ./words { Word }

// A value to bind to a placeholder.
pub type Value =
  | integer(Int)
  | float(F64)
  | text(Text)
  | boolean(Bool)
  | bytes(List<u8>)
  | time(Moment)

Value is Json

// This is for a person to read. It isn't SQL.
Value is Shown {
  fn text(self) -> Text {
    match self {
      :integer(number) => "{number}"
      :float(number) => "{number}"
      :text(text) => "\"{text}\""
      :boolean(truth) => "{truth}"
      :bytes(bytes) => "{bytes.map(byte => Int(byte))}"
      :time(moment) => "{moment}"
    }
  }
}

// SQL text, and the value for each of its placeholders, in the order that those appear.
pub data Statement { text: Text, values: List<Value> }

pub type Piece = word(Word) | placeholder(Int)

pub type Draft { pub readonly pieces: List<Piece> = [], pub readonly values: List<Value> = [] }
  // There are as many placeholders as values, and they're numbered from 1, left to right.
  claim @pieces.count(piece => piece is :placeholder(_)) == @values.size
  claim every at, piece in @pieces {
    if piece is :placeholder(number) {
      number == 1 + @pieces[..at].count(earlier => earlier is :placeholder(_))
    }
  }

// A part of a statement that isn't a keyword, an operator or punctuation.
pub spec type Mark =
  | value(Value)
  | name(Name)
  | table_alias(Int)
  | column_alias(Int)
  | output_number(Int)

// Each placeholder is read as the value that a database would bind to it.
pub spec fn Draft.marks(self) -> [Mark] { marks_of(@pieces, @values) }

spec fn marks_of(pieces: [Piece], values: [Value]) -> [Mark] {
  pieces.flat_map(piece => marks_of_piece(piece, values))
}

spec fn marks_of_piece(piece: Piece, values: [Value]) -> [Mark] {
  match piece {
    :word(word) => marks_of_word(word)
    :placeholder(number) => if 1 <= number <= values.size {
      [:value(values[number - 1])]
    } else {
      []
    }
  }
}

pub spec fn marks_of_word(word: Word) -> [Mark] {
  match word {
    :keyword(_) | :before(_) | :between(_) | :after(_) | :opening(_) | :closing(_) => []
    :quoted(name) => [:name(name)]
    :table_alias(number) => [:table_alias(number)]
    :column_alias(number) => [:column_alias(number)]
    :output_number(number) => [:output_number(number)]
  }
}

pub spec fn binds(marks: [Mark], value: Value) -> Bool {
  any mark in marks { mark is :value(bound) and identical(bound, value) }
}

pub spec fn has_value(values: [Value], value: Value) -> Bool {
  any each in values { identical(each, value) }
}

pub proof fn marks_have_the_values(draft: Draft, value: Value) {
  claim binds(draft.marks(), value) == has_value(draft.values, value)

  start_has_the_values(draft, draft.pieces.size, value)
}

pub fn Draft.new() -> Draft {
  claim result.pieces.is_empty() and result.values.is_empty()

  Draft {}
}

pub fn Draft.add(edit self, word: Word) {
  claim @pieces == old @pieces + [:word(word)]
  claim identical(@values, old @values)
  claim identical(@marks(), (old self).marks() + marks_of_word(word))

  @pieces.push(:word(word))
}

// Adds a placeholder and its value. What's added to the text doesn't depend on the value.
pub fn Draft.bind(edit self, take value: Value) {
  claim @pieces == old @pieces + [:placeholder(@values.size)]
  claim identical(@values, old @values + [old value])
  claim identical(@marks(), (old self).marks() + [:value(value)])

  proof later_value_is_ignored(@pieces, @values, value)
  @values.push(value)
  @pieces.push(:placeholder(@values.size))
}

pub fn Draft.finish(take self, dialect: Dialect) -> Statement {
  claim result.text == spell(old @pieces, dialect)
  claim identical(result.values, old @values)

  Statement { text: spell(@pieces, dialect), values: @values }
}

// This isn't given the values, so they can't reach the text.
pub fn spell(pieces: [Piece], dialect: Dialect) -> Text {
  // Each piece is written once, in order, and nothing else is.
  claim result == pieces.flat_map(piece => piece.sql(dialect).bytes)

  var text = ""
  for piece in pieces { text.add(piece.sql(dialect)) }
  text
}

pub fn Piece.sql(self, dialect: Dialect) -> Text {
  match self {
    :word(word) => word.sql(dialect)
    :placeholder(number) => dialect.placeholder(number)
  }
}
