// What a query's operators mean, and how each dialect spells them.
import ./dialect { Dialect }
import ./syntax { Term }
import ./words { Spelling }

// What the caller asked for, which is the same in every dialect. So `divide` always keeps the
// fraction and `quotient` always drops it, though either may be spelled with a slash.
pub table Operator | usual_spelling: Spelling {
  equal            | :equals_sign
  not_equal        | :unequal_sign
  less             | :less_sign
  at_most          | :at_most_sign
  greater          | :greater_sign
  at_least         | :at_least_sign
  is_null          | :is_null_words
  is_not_null      | :not_null_words
  conjunction      | :and_word
  disjunction      | :or_word
  negation         | :not_word
  truth            | :one_equals_one
  falsehood        | :one_equals_zero
  member           | :in_word
  list             | :commas
  like             | :like_word
  escaped_like     | :like_and_escape
  plus             | :plus_sign
  minus            | :minus_sign
  times            | :star
  divide           | :slash
  quotient         | :slash
  lower            | :lower_call
  upper            | :upper_call
  coalesce         | :coalesce_call
  case             | :case_else
  when             | :when_then
  count_rows       | :count_star
  count            | :count_call
  count_distinct   | :count_distinct_call
  sum              | :sum_call
  average          | :avg_call
  minimum          | :min_call
  maximum          | :max_call
  all_true         | :min_call
  any_true         | :max_call
}

pub fn Operator.spelling(self, operands: [Term], dialect: Dialect) -> Spelling {
  match self {
    :divide => match dialect.divisions {
      :slash => :slash
      :times_one => :times_one_slash
      :widening_case => if operands.any(is_never_integer) { :slash } else { :widening_slash }
    }
    :quotient => match dialect.quotients {
      :slash => :slash
      :div_operator => :div_word
      :div_function => :div_call
    }
    :all_true if not dialect.has_bool_min_max => :bool_and_call
    :any_true if not dialect.has_bool_min_max => :bool_or_call
    else => @usual_spelling
  }
}

// Whether a term's SQL type can hold a fraction, whatever the types of its columns are.
fn is_never_integer(term: Term) -> Bool {
  term is :value(:float_bits(_)) | :apply(:divide, _) | :aggregate(:average, _)
}
