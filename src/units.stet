// Cuts a document into the units that are compared: its lines, or else its paragraphs.
import unicode
import ./document { Document }

pub type Mode = lines | paragraphs

pub fn Mode.other(self) -> Mode {
  if self is :lines { :paragraphs } else { :lines }
}

// By paragraphs, each blank line is a unit too. By lines, this holds nothing but the document.
pub type Units {
  pub readonly document: Document,
  pub readonly mode: Mode,
  // The line on which each unit begins, and then the number of lines.
  starts: List<Size> = [],
  unfilled: List<Text> = [],
}

pub fn Units.new(take document: Document, mode: Mode) -> Units {
  claim result.document == document and result.mode == mode

  if mode is :lines { return Units { document, mode } }
  starts = paragraph_starts(document.lines)
  unfilled = List.filled_by(starts.size - 1, at => {
    lines = document.lines[starts[at]..starts[at + 1]]
    if is_blank(lines[0]) { "" } else { without_filling(lines) }
  })

  Units { document, mode, starts, unfilled }
}

// What's compared of each unit. A paragraph is written out as if it were one line.
pub fn Units.texts(self) -> [Text] {
  if @mode is :lines { @document.lines } else { @unfilled }
}

// For the unit after the last, this is the number of lines.
pub fn Units.first_line(self, unit: Size) -> Size {
  if @mode is :lines { unit } else { @starts[unit] }
}

pub fn Units.lines_of(self, unit: Size) -> [Text] {
  @document.lines[@first_line(unit)..@first_line(unit + 1)]
}

pub fn Units.size(self) -> Size { @texts().size }

// A unit's content is all of a line's bytes, or all of a paragraph's but its filling. Highlights
// and links are given as places in it, so they don't depend on where the lines are broken.
pub fn Units.content(self, unit: Size) -> List<u8> {
  @lines_of(unit).flat_map(line => @mode.content(line.bytes))
}

fn Mode.content(self, bytes: [u8]) -> List<u8> {
  if self is :lines { bytes } else { bytes.filter(byte => not is_filling(byte)) }
}

pub fn Mode.content_size(self, bytes: [u8]) -> Size {
  if self is :lines { bytes.size } else { bytes.count(byte => not is_filling(byte)) }
}

fn is_blank(line: Str) -> Bool { unicode.trim(line).is_empty() }

fn paragraph_starts(lines: [Text]) -> List<Size> {
  var starts = List<Size>()
  for at, line in lines {
    if at == 0 or is_blank(line) or is_blank(lines[at - 1]) { starts.push(at) }
  }

  starts.push(lines.size)
  starts
}

// Other white space, such as a no-break space, is part of a word.
fn is_filling(byte: u8) -> Bool { byte is ' ' | '\t' }

// Returns the words of these lines, with one space between each two.
fn without_filling(lines: [Text]) -> Text {
  var bytes = List<u8>()
  for line in lines {
    for at, byte in line.bytes {
      if is_filling(byte) { continue }
      if (at == 0 or is_filling(line[at - 1])) and not bytes.is_empty() { bytes.push(' ') }
      bytes.push(byte)
    }
  }

  bytes.into_text() else panic("only whole characters are filling")
}
