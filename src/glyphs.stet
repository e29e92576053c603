// How each character is shown. One that a terminal would hide or obey is spelled out instead.
import unicode

// The width of the longest code, <U+10FFFF>.
pub const max_glyph_width = 10
const tab_width = 4

// This is longer than any real grapheme, and keeps an endless one from being scanned many times.
const max_grapheme_bytes = 64

// A cell of a `tui.Frame` holds no more than this, so a longer grapheme becomes several glyphs.
const max_glyph_chars = 16

// `system.decode_file_name` stands for a byte that isn't UTF-8 by adding it to this.
const stray_byte_base = 0x10_fe00

pub type Form = plain | tab | code

// `size` is in bytes of the line, and `width` is in columns.
pub data Glyph { size: Size, width: Size, form: Form } where size > 0

// Returns the first glyph of `text`, which starts at this column of its row.
pub fn first_glyph(text: Str, column: Size) -> Glyph {
  require not text.is_empty()

  if text[0] == '\t' {
    return Glyph { size: 1, width: tab_width - column % tab_width, form: :tab }
  }

  if text[0] is ' '..='~' and (text.size == 1 or text[1] < 0x80) {
    return Glyph { size: 1, width: 1, form: :plain }
  }

  grapheme = unicode.first_graphemes(text.first_bytes(max_grapheme_bytes), 1)
  char = first_char(text)
  plain_glyph(grapheme)
    else plain_glyph(text[..char.utf8_size()])
    else Glyph { size: char.utf8_size(), width: code_for(char).size, form: :code }
}

fn plain_glyph(text: Str) -> Glyph? {
  // A frame leaves out a character of no width, unless it follows another in the same glyph.
  if unicode.char_width(first_char(text)) == 0 { return none }
  width = unicode.display_width(text)
  if text.char_count() > max_glyph_chars or width > max_glyph_width { return none }
  if text.chars.any(char => char.is_unsafe_to_print()) { return none }
  Glyph { size: text.size, width, form: :plain }
}

// Returns what to draw for this glyph, which is the first of `text`.
pub fn Glyph.shown(self, text: Str) -> Text {
  match @form {
    :plain => text[..@size]
    :tab => " ".repeat(@width)
    :code => code_for(first_char(text))
  }
}

fn code_for(char: Char) -> Text {
  byte = Int(char) - stray_byte_base
  code = if 0x80 <= byte <= 0xff { "<{byte.hex(2)}>" } else { "<U+{Int(char).hex(4)}>" }
  code.upper_ascii()
}

fn first_char(text: Str) -> Char { text.chars.first() else panic("a glyph is never empty") }
