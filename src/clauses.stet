// Recognizes the lines at which numbered clauses begin.

const gap = ascii_set(" \t")
const digits_and_dots = ascii_set("0123456789.")

// A clause number, such as "4." or "4.2", is the line's first word.
pub fn begins_clause(line: [u8]) -> Bool {
  claim result == has_clause_number(line)

  start = line.skip(0, gap)
  end = line.skip(start, digits_and_dots)
  line[start..end].has('.') and line[start].is_digit() and (end == line.size or gap.has(line[end]))
}

pub spec fn has_clause_number(line: [u8]) -> Bool {
  opaque
  any start in 0..line.size {
    any end in start + 1..=line.size { is_clause_number_at(line, start, end) }
  }
}

spec fn is_clause_number_at(line: [u8], start: Int, end: Int) -> Bool {
  0 <= start < end <= line.size
    and (every at in 0..start { line[at] is ' ' | '\t' })
    and line[start] is '0'..='9'
    and (every at in start..end { line[at] is '0'..='9' | '.' })
    and (any at in start..end { line[at] == '.' })
    and (end == line.size or line[end] is ' ' | '\t')
}
