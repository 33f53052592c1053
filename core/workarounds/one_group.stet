// A HAVING, or an aggregate in a sort key, makes all of a query's rows one group. But with no group
// key, SQLite and MySQL only see that if an aggregate is selected. So the first output is put
// inside a CASE that counts the rows, and that's always true.
import ../syntax { Select }
import ../words { Word }

// Whether all the rows are one group, though nothing in the select list shows it.
pub fn is_implicitly_one_group(select: Select) -> Bool {
  select.is_grouped()
    and select.group_keys.is_empty()
    and not select.outputs.any(output => output.term.has_aggregate())
}

// What's selected by a query under EXISTS that has no outputs. This does for every dialect.
pub fn stand_in_output(select: Select) -> Word {
  if is_implicitly_one_group(select) { :before(:count_star) } else { :keyword(:one) }
}
