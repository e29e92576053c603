import system
import extra/tui

fn first_shown(text: Str, column: Size = 0) -> Text { first_glyph(text, column).shown(text) }

test "a letter keeps its accent, and an emoji its parts" {
  expect first_shown("e\u{301}x") == "e\u{301}"
  expect first_glyph("👩\u{200d}🔬!", 0) == Glyph { size: 11, width: 2, form: :plain }
}

test "a tab reaches the next tab stop" {
  expect first_shown("\tx") == "    " and first_shown("\tx", 7) == " "
}

test "what a terminal would hide or obey is spelled out" {
  expect first_shown("\x1b[2J") == "<U+001B>"
  expect first_shown("\u{200b}") == "<U+200B>"
  expect first_shown("\u{202e}abc") == "<U+202E>"
  expect first_shown(system.decode_file_name([0xe9])) == "<E9>"
}

test "a glyph is drawn exactly as wide as it was measured" (first: Char, rest: Text, column: u8) {
  text = "{first}{rest}"
  glyph = first_glyph(text, column)
  expect 1 <= glyph.width <= max_glyph_width
  expect tui.display_width(glyph.shown(text)) == glyph.width
}

// These join the character before or after them.
const joining = [
  "\u{301}",
  "\u{93f}",
  "\u{600}",
  "\u{200d}",
  "\u{1161}",
  "\u{e0041}",
  "🏿",
  "👩\u{200d}",
]

type Joining = Size where it < 8
type RunLength = Size where it <= 20
type Clusters = List<(Char, Joining, RunLength)> where it.size <= 5

test "all that's shown of a line reaches the frame, however its characters join" (
  clusters: Clusters,
) {
  line = clusters.map(((char, at, count)) => "{char}{joining[at].repeat(count)}").join("") + "."
  var frame = tui.Frame.new((max_glyph_width * line.char_count(), 1))
  var shown = "", at: Size = 0, column: Size = 0
  while at < line.size {
    glyph = first_glyph(line[at..], column)
    frame.append(glyph.shown(line[at..]), tui.Style {})
    shown.add(glyph.shown(line[at..]))
    at += glyph.size
    column += glyph.width
  }

  expect frame.text() == shown
}
