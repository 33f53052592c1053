// SQLite miscounts the OFFSET of a DISTINCT subquery, unless that's wrapped in another SELECT.
import ../syntax { Select }

pub fn has_distinct_offset(select: Select) -> Bool {
  select.is_distinct and select.offset is not none
}
