// Cuts a document into the units that are compared: its lines, or else its paragraphs.
import unicode
import ./document { Document }

pub type Mode = lines | paragraphs

pub fn Mode.other(self) -> Mode {
  if self is :lines { :paragraphs } else { :lines }
}

// By paragraphs, each blank line is a unit too. By lines, this holds nothing but the document.
pub type Units {
  pub readonly document: Document,
  pub readonly mode: Mode,
  // The line on which each unit begins, and then the number of lines.
  starts: List<Size> = [],
  unfilled: List<Text> = [],
}
  claim if @mode is :paragraphs {
    @starts.size == @unfilled.size + 1 and cut_at_blank_lines(@starts, @document.lines)
  }
  claim @ignores_just_filling()

pub fn Units.new(take document: Document, mode: Mode) -> Units {
  claim result.document == document and result.mode == mode

  if mode is :lines { return Units { document, mode } }
  starts = paragraph_starts(document.lines)
  unfilled = List.filled_by(starts.size - 1, at => {
    lines = document.lines[starts[at]..starts[at + 1]]
    if is_blank(lines[0]) { "" } else { without_filling(lines) }
  })

  Units { document, mode, starts, unfilled }
}

// What's compared of each unit. A paragraph is written out as if it were one line.
pub fn Units.texts(self) -> [Text] {
  if @mode is :lines { @document.lines } else { @unfilled }
}

// For the unit after the last, this is the number of lines.
pub fn Units.first_line(self, unit: Size) -> Size {
  if @mode is :lines { unit } else { @starts[unit] }
}

pub fn Units.lines_of(self, unit: Size) -> [Text] {
  @document.lines[@first_line(unit)..@first_line(unit + 1)]
}

pub fn Units.size(self) -> Size { @texts().size }

// A unit's content is all of a line's bytes, or all of a paragraph's but its filling. Highlights
// and links are given as places in it, so they don't depend on where the lines are broken.
pub fn Units.content(self, unit: Size) -> List<u8> {
  claim result == @content_of(unit)

  @lines_of(unit).flat_map(line => @mode.content(line.bytes))
}

fn Mode.content(self, bytes: [u8]) -> List<u8> {
  claim result == @kept(bytes)

  if self is :lines { bytes } else { bytes.filter(byte => not is_filling(byte)) }
}

pub fn Mode.content_size(self, bytes: [u8]) -> Size {
  claim result == @kept(bytes).size

  if self is :lines { bytes.size } else { bytes.count(byte => not is_filling(byte)) }
}

fn is_blank(line: Str) -> Bool { unicode.trim(line).is_empty() }

fn paragraph_starts(lines: [Text]) -> List<Size> {
  claim cut_at_blank_lines(result, lines)

  var starts = List<Size>()
  for at, line in lines {
    if at == 0 or is_blank(line) or is_blank(lines[at - 1]) { starts.push(at) }
  }

  starts.push(lines.size)
  starts
}

// Other white space, such as a no-break space, is part of a word.
fn is_filling(byte: u8) -> Bool { byte is ' ' | '\t' }

// Returns the words of these lines, with one space between each two.
fn without_filling(lines: [Text]) -> Text {
  claim result.bytes == squeezed(run_on(lines))

  var bytes = List<u8>()
  for done, line in lines {
    invariant bytes == squeezed(run_on(lines[..done]))

    for at, byte in line.bytes {
      invariant bytes == squeezed(run_on(lines[..done]) + [' '] + line.bytes[..at])

      if is_filling(byte) { continue }
      if (at == 0 or is_filling(line[at - 1])) and not bytes.is_empty() { bytes.push(' ') }
      bytes.push(byte)
    }
  }

  bytes.into_text() else panic("only whole characters are filling")
}

// Each unit is one blank line, or else a whole run of lines that aren't blank.
spec fn cut_at_blank_lines(starts: [Size], lines: [Text]) -> Bool {
  starts.first() == 0 and starts.last() == lines.size and every at in 1..starts.size {
    (first, end) = (starts[at - 1], starts[at])
    first < end <= lines.size
      and (first == 0 or is_blank(lines[first - 1]) or is_blank(lines[first]))
      and every line in first + 1..end {
        not is_blank(lines[line - 1]) and not is_blank(lines[line])
      }
  }
}

// By paragraphs, all blank lines are compared as empty, and a paragraph as its squeezed text.
spec fn Units.ignores_just_filling(self) -> Bool {
  opaque
  @mode is :lines or every at, text in @unfilled {
    lines = @lines_of(at)
    text.bytes == if is_blank(lines[0]) { [] } else { squeezed(run_on(lines)) }
  }
}

pub proof fn the_same_lines_have_the_same_text(
  one: Units,
  unit: Size,
  other: Units,
  partner: Size,
) {
  require one.mode == other.mode
  claim if unit < one.size()
      and partner < other.size()
      and one.lines_of(unit) == other.lines_of(partner) {
    one.texts()[unit] == other.texts()[partner]
  }
}

// The lines, with a space for the line break before each.
spec fn run_on(lines: [Text]) -> [u8] { lines.flat_map(line => [' '] + line.bytes) }

// The text with one space for each run of spaces and tabs, and with none at either end.
spec fn squeezed(text: [u8]) -> [u8] {
  last = text.last() else return []
  rest = text[..text.size - 1]
  if last is ' ' | '\t' { return squeezed(rest) }
  follows_gap = squeezed(rest).size > 0 and rest.last() is some(' ' | '\t')
  squeezed(rest) + if follows_gap { [' ', last] } else { [last] }
}

pub spec fn Mode.kept(self, bytes: [u8]) -> [u8] {
  if self is :lines { bytes } else { bytes.filter(byte => byte is not ' ' | '\t') }
}

pub spec fn Mode.kept_of_lines(self, lines: [Text]) -> [u8] {
  lines.flat_map(line => @kept(line.bytes))
}

pub spec fn Units.content_of(self, unit: Size) -> [u8] {
  if unit < @size() { @mode.kept_of_lines(@lines_of(unit)) } else { [] }
}
