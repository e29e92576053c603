import ./helpers { Revision, Viewer, drafts_from }

test "a heading names the file, and what its lines don't show" {
  expect heading(Document.new("a.txt", "one\n"), 10) == " a.txt    "
  expect heading(Document.new("drafts/march/a.txt", "one\r\n"), 20) == " …march/a.txt [CRLF]"
}

type Columns = Int where 35 <= it <= 90

// A line as it's read off the screen, and the row on which it begins.
type SeenLine { row: Size, text: Text, mark: Char, is_moved: Bool }

// A space at the end of a row looks like padding, so spaces are left out.
fn read_pane(edit viewer: Viewer, side: Side) -> List<SeenLine> {
  shape = viewer.shape()
  start = shape.pane_column(side)
  var seen = List<SeenLine>()
  for row, drawn in viewer.columns(start, start + shape.pane_width()) {
    if drawn.contains("moved") or drawn.is_blank() { continue }
    margin_width = shape.pane_width() - shape.text_width
    margin = unicode.first_graphemes(drawn, margin_width)
    marks = margin.pad_end(margin_width).char_list()[shape.number_width - 1..]
    if marks[0].is_digit() {
      expect margin.trim().starts_with("{seen.size + 1}")
      seen.push(SeenLine { row, text: "", mark: marks[2], is_moved: marks[1] == '║' })
    }

    seen[seen.size - 1].text.add(drawn[margin.size..].replace(" ", ""))
  }

  seen
}

test "as drawn, each pane is its file, and matched lines are level" (
  choices: [u8; 16],
  revisions: [Revision; 4],
  columns: Columns,
) {
  (original, revised) = drafts_from(choices, revisions)
  var viewer = Viewer.new(original, revised, (columns, 200))
  (left, right) = (read_pane(edit viewer, :left), read_pane(edit viewer, :right))
  expect left.map(line => line.text) == original.map(line => line.replace(" ", ""))
  expect right.map(line => line.text)
    == revised.map(line => line.replace(" ", "").replace("\t", ""))

  (left_in_place, right_in_place) =
    (left.filter(line => not line.is_moved), right.filter(line => not line.is_moved))
  expect left_in_place.filter(line => line.mark == ' ')
    == right_in_place.filter(line => line.mark == ' ')
  expect left_in_place.filter(line => line.mark == '~').map(line => line.row)
    == right_in_place.filter(line => line.mark == '~').map(line => line.row)
}

test "spaces, tabs and hidden characters are drawn, and a change to them is highlighted" {
  var viewer = Viewer.new(["  a\tb  c"], ["  a\tb  c\x1b"], (53, 3))
  expect viewer.press("") == ["1 ~   a b  c            │1 ~   a b  c<U+001B>"]
  expect viewer.highlighted_words() == ["<U+001B>"]
}
