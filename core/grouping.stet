// Checks that aggregates are only where SQL allows them, and that a grouped query asks for nothing
// on which the rows of a group could disagree.
import ./problem { Problem }
import ./syntax { Select, Term }

pub fn check_grouping(select: Select) fails Problem {
  for source in select.sources {
    if source.on is some(on) { check_per_row(on) }
  }

  if select.filter is some(filter) { check_per_row(filter) }
  for key in select.group_keys { check_per_row(key) }
  if not is_grouped(select) { return }

  for output in select.outputs { check_result(output.term, select) }
  if select.having is some(having) { check_per_group(having, select) }
  for key in select.order { check_result(key.term, select) }
}

fn is_grouped(select: Select) -> Bool {
  not select.group_keys.is_empty()
    or select.having is not none
    or select.outputs.any(output => has_aggregate(output.term))
    or select.order.any(key => has_aggregate(key.term))
}

fn has_aggregate(term: Term) -> Bool {
  match term {
    :column(_) | :value(_) => false
    :apply(_, operands) => operands.any(operand => has_aggregate(operand))
    :aggregate(_, _) => true
  }
}

// Checks a term that's worked out for each row, before any grouping.
fn check_per_row(term: Term) fails Problem {
  if has_aggregate(term) { fail :misplaced_aggregate }
}

// Checks a term that's selected or sorted by. A selected key needn't be repeatable, since the
// writer can refer to it by its position.
fn check_result(term: Term, select: Select) fails Problem {
  if select.group_keys.has(term) and select.selects(term) { return }
  check_per_group(term, select)
}

// Checks a term that's worked out once for each group.
fn check_per_group(term: Term, select: Select) fails Problem {
  is_key = select.group_keys.has(term)
  if is_key and term.is_repeatable() { return }

  match term {
    :column(column) => fail :ungrouped(column.description())
    :value(_) => {}
    :apply(_, operands) => for operand in operands {
      check_per_group(operand, select) catch :ungrouped(column) {
        fail if is_key { :group_key_repeated(column) } else { :ungrouped(column) }
      }
    }
    :aggregate(_, operands) => for operand in operands { check_per_row(operand) }
  }
}
