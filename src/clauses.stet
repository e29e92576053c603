// Recognizes the lines at which numbered clauses begin.

const gap = ascii_set(" \t")
const digits_and_dots = ascii_set("0123456789.")

// A clause number, such as "4." or "4.2", is the line's first word.
pub fn begins_clause(line: [u8]) -> Bool {
  start = line.skip(0, gap)
  end = line.skip(start, digits_and_dots)
  line[start..end].has('.') and line[start].is_digit() and (end == line.size or gap.has(line[end]))
}
