// Cuts a line into pieces that each fit one row of a pane.
import ./glyphs { first_glyph, max_glyph_width }
import ./units { Mode }

// The columns that a pane has for text. Any glyph fits in them.
pub type Width = Size where it >= max_glyph_width

// The bytes `start..end` of a line, which hold `content_start..content_end` of its unit's content.
// `line` counts the file's own lines, even by paragraphs.
pub data Piece { line: Size, start: Size, end: Size, content_start: Size, content_end: Size }

// Nothing is dropped at a cut, not even a space. An empty line has one piece. The line begins at
// `offset` in its unit's content.
pub fn wrap(lines: [Text], line: Size, width: Width, mode: Mode, offset: Size) -> List<Piece> {
  require line < lines.size
  claim result.size > 0 and result[0].start == 0
  claim every piece in result { piece.line == line }
  claim every piece in result { piece.is_placed(lines[line].bytes, mode, offset) }
  claim result[0].content_start == offset
  claim are_unbroken(result, offset + mode.kept(lines[line].bytes).size)
  claim reading(result, lines) == ['\n'] + lines[line].bytes

  text = lines[line]
  var end = row_end(text, 0, width)
  var content_end: Size = offset + mode.content_size(text.bytes[..end])
  var pieces: List<Piece> = [Piece { line, start: 0, end, content_start: offset, content_end }]
  while end < text.size {
    invariant end <= text.size and (end > 0 or text.size == 0)

    // The pieces so far hold the line's content up to `end`. Saying so keeps the proof quick.
    invariant content_end == offset + mode.kept(text.bytes[..end]).size
    invariant every piece in pieces { piece.is_placed(text.bytes, mode, offset) }
    invariant are_unbroken(pieces, content_end)
    invariant reading(pieces, lines) == ['\n'] + text.bytes[..end]

    (start, content_start) = (end, content_end)
    end = row_end(text, start, width)
    content_end += mode.content_size(text.bytes[start..end])
    pieces.push(Piece { line, start, end, content_start, content_end })
  }

  pieces
}

// A full row ends after its last space or wide character, or mid-word if it has neither.
fn row_end(text: Str, start: Size, width: Width) -> Size {
  require start <= text.size
  claim start <= result <= text.size and (result > start or start == text.size)

  // Most rows are the rest of a line of plain ASCII, in which each byte takes one column.
  rest = text.bytes[start..]
  if rest.size <= width and rest.all(byte => byte is ' '..='~') { return text.size }

  var end = start, column: Size = 0, last_break = start
  while end < text.size {
    glyph = first_glyph(text[end..], column)
    if column + glyph.width > width and end > start {
      return if last_break > start { last_break } else { end }
    }

    if text[end].is_space() or glyph.width > 1 { last_break = end + glyph.size }
    column += glyph.width
    end += glyph.size
  }

  end
}

// The piece has this byte of its unit's content, or else the content ends first, with this piece.
pub spec fn Piece.holds(self, byte: Int, content_size: Int) -> Bool {
  @content_start <= byte and (byte < @content_end or @content_end >= content_size)
}

// The piece's ends are at the same places in its line as in the content, where that's at `offset`.
pub spec fn Piece.is_placed(self, line: [u8], mode: Mode, offset: Int) -> Bool {
  @start <= @end <= line.size
    and @content_start == offset + mode.kept(line[..@start]).size
    and @content_end == offset + mode.kept(line[..@end]).size
}

// Each piece's content starts where the one before it ended, and the last one's ends at `end`.
pub spec fn are_unbroken(pieces: [Piece], end: Int) -> Bool {
  every at, piece in pieces {
    piece.content_end == (pieces.get(at + 1)?.content_start else end)
  }
}

// What someone reads from these pieces, with a line break before each piece that begins a line.
pub spec fn reading(pieces: [Piece], lines: [Text]) -> [u8] {
  pieces.flat_map(piece => piece_reading(piece, lines))
}

spec fn piece_reading(piece: Piece, lines: [Text]) -> [u8] {
  if piece.line >= lines.size or not piece.start <= piece.end <= lines[piece.line].size {
    return []
  }

  bytes = lines[piece.line].bytes[piece.start..piece.end]
  if piece.start == 0 { ['\n'] + bytes } else { bytes }
}
