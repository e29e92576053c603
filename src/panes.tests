import ./generators { Revision, Scrap, as_paragraphs, drafts_from, is_rare_sample, joined }
import ./screens { Cell, Page, PaneRow, SeenLine, drawn_rows, read_page }
import ./units { Mode }
import ./viewer { Viewer, click_at }

test "a heading names the file, and what its lines don't show" {
  expect heading(Document.new("a.txt", "one\n"), 10) == " a.txt    "
  expect heading(Document.new("drafts/march/a.txt", "one\r\n"), 20) == " …march/a.txt [CRLF]"
}

test "a heading fills just its own pane, whatever is in the file's name" {
  name = each("a\tb.txt", "a\nb.txt", "a\x1b[31m.txt", "a\u{202e}b.txt")
  expect tui.display_width(heading(Document.new(name, "one\n"), 20)) == 20
}

type Columns = Int where 35 <= it <= 90

test "as drawn, each pane is its file, and matched lines are level" (
  choices: [u8; 16],
  revisions: [Revision; 4],
  columns: Columns,
) {
  (original, revised) = drafts_from(choices, revisions)
  page = read_page(original, revised, columns)
  page.expect_matches_level()

  // A line that isn't marked as edited has no highlight.
  for (seen, lines) in [(page.left[..], original[..]), (page.right[..], revised[..])] {
    for at, line in seen { expect line.mark == "~" or line.plain == lines[at] }
  }
}

// A paragraph or a blank line, as it's drawn. `plain` has what isn't highlighted, without filling.
data SeenParagraph { start: Size, is_moved: Bool, mark: Text, lines: List<Text>, plain: Text }

fn SeenParagraph.words(self) -> List<Text> { @lines.join(" ").words().map(word => copy word) }

// The test fails unless a paragraph's lines follow without a gap, and all have the same marks.
fn read_paragraphs(seen: [SeenLine], lines: [Text]) -> List<SeenParagraph> {
  var found = List<SeenParagraph>()
  for at, line in seen {
    if at == 0 or lines[at].is_blank() or lines[at - 1].is_blank() {
      found.push(SeenParagraph {
        start: line.start,
        is_moved: line.is_moved,
        mark: line.mark,
        lines: [],
        plain: "",
      })
    } else {
      above = seen[at - 1]
      expect line.start == above.end and line.mark == above.mark and line.is_moved == above.is_moved
    }

    edit paragraph = found[found.size - 1]
    paragraph.lines.push(lines[at])
    paragraph.plain.add(line.plain.replace(" ", "").replace("\t", ""))
    expect line.mark == "~" or line.plain == lines[at]
  }

  found
}

fn expect_true_marks(left: SeenParagraph, right: SeenParagraph) {
  mark = if left.lines == right.lines {
    ""
  } else if left.words() == right.words() {
    "≈"
  } else {
    "~"
  }

  expect left.mark == mark and right.mark == mark and left.plain == right.plain
  if mark == "~" {
    expect [left, right].any(each => each.plain != each.words().join(""))
  }
}

test "as drawn by paragraphs, each pane is its file, and matches are level and truly marked" (
  choices: [u8; 10],
  revisions: [Revision; 4],
  seeds: (u64, u64),
  columns: Columns,
) {
  drafts = drafts_from(choices, revisions)
  (original, revised) = (as_paragraphs(drafts.0, seeds.0), as_paragraphs(drafts.1, seeds.1))
  page = read_page(original, revised, columns + 2, :paragraphs)
  matched = [read_paragraphs(page.left, original), read_paragraphs(page.right, revised)].map(
    all => all.filter(each => each.mark is not "-" | "+")
  )
  in_place = matched.map(all => all.filter(each => not each.is_moved))
  expect in_place[0].map(each => each.start) == in_place[1].map(each => each.start)
  for at, left in in_place[0] { expect_true_marks(left, in_place[1][at]) }

  // What isn't highlighted of a moved paragraph is there at the other end.
  moved = matched.map(
    all => all.filter(each => each.is_moved).map(each => (copy each.mark, copy each.plain))
  )
  expect moved[0].sorted() == moved[1].sorted()

  for row in page.rows {
    for side in Side.all {
      for run in row.pane(side).cells.split_where(cell => not cell.is_reversed) {
        expect run.first()?.text != " " and run.last()?.text != " "
      }
    }
  }
}

type Scraps = List<Scrap> where it.size <= 24

const odd_to_draw = [
  " ",
  "     ",
  "\t",
  "a",
  "rent",
  "unbreakable",
  "春眠",
  "e\u{301}",
  "\x1b",
  "\u{200b}",
]

test "every space, tab and hidden character is drawn, wherever a line wraps" (
  start: Scraps,
  removed: Scraps,
  added: Scraps,
  end: Scraps,
  columns: Columns,
) {
  original: List<Text> = [joined(start + removed + end, odd_to_draw), joined(end, odd_to_draw)]
  revised: List<Text> = [joined(start + added + end, odd_to_draw), joined(end, odd_to_draw)]
  read_page(original, revised, columns).expect_matches_level()
}

type Rows = Int where 3 <= it <= 14
type Steps = List<Step> where it.size <= 12

type Step =
  | down
  | up
  | page_down
  | page_up
  | start
  | end
  | wheel_down
  | wheel_up
  | next
  | previous
  | enter
  | switch
  | click(column: u8, row: u8)
  | resize(Columns, Rows)

// Returns what to type, and how many rows that scrolls if it isn't a jump.
fn Step.input(self, columns: Int, height: Int) -> (Text, Int?) {
  match self {
    :down => ("j", 1)
    :up => ("k", -1)
    :page_down => (" ", height)
    :page_up => ("b", -height)
    :start => ("g", -10_000)
    :end => ("G", 10_000)
    :wheel_down => ("\x1b[<65;5;2M", 3)
    :wheel_up => ("\x1b[<64;5;2M", -3)
    :next => ("n", none)
    :previous => ("p", none)
    :enter => ("\r", none)
    :switch => ("w", none)
    :click(column, row) => (click_at(columns - 1 - column % columns, 1 + row % height), none)
    :resize(_, _) => ("", none)
  }
}

fn has_clause_number(line: Str) -> Bool {
  word = line.replace("\t", " ").split(' ').map(part => copy part).first_where(part => part != "")
    else return false
  word[0].is_digit() and word.has('.') and word.bytes.all(byte => byte.is_digit() or byte == '.')
}

// Returns the row of the whole text that this pane should pin, by reading upward from `top`.
fn Page.row_to_pin(self, side: Side, lines: [Text], top: Size, window_rows: Int) -> Size? {
  if window_rows < 8 { return none }
  for at in reverse 0..min(top + 1, @rows.size) {
    if @rows[at].pane(side).number is some(number) and has_clause_number(lines[number - 1]) {
      return if at < top { at } else { none }
    }
  }

  none
}

fn Page.is_covered(self, files: [List<Text>], top: Size, window_rows: Int) -> Bool {
  top < @rows.size and Side.all.any(side => {
    @row_to_pin(side, files[Int(side)], top, window_rows) is not none
      and @lines(side).any(line => line.start <= top < line.end)
  })
}

fn PaneRow.as_pinned(self) -> PaneRow {
  cells = @cells.map(cell => Cell { text: cell.text, is_pinned: true })
  PaneRow { number: @number, is_moved: false, mark: "", cells }
}

// A move's label is on its first row that's in view, and has no pin in either pane.
fn Page.expect_shown_from(self, top: Size, files: [List<Text>], edit viewer: Viewer) {
  shown = drawn_rows(edit viewer)
  to_pin = Side.all.map(side => @row_to_pin(side, files[Int(side)], top, shown.size + 2))
  first_label = if to_pin.any(each => each is not none) { 1 } else { 0 }
  for offset, row in shown {
    at = top + offset
    expected = @rows.get(at) else {
      expect top == 0 and row.left.is_padding() and row.right.is_padding() and row.label is none
      continue
    }

    for side in Side.all {
      if offset == 0 and to_pin[Int(side)] is some(clause) {
        expect row.pane(side) == @rows[clause].pane(side).as_pinned()
      } else {
        expect row.pane(side) == expected.pane(side)
      }
    }

    if offset < first_label { expect row.label is none }
    if offset == first_label { expect row.label == @label_over(at) }
    if offset > first_label { expect row.label == expected.label }
  }
}

test "after any scrolls, jumps, switches and resizes, both panes show the same rows of the whole text" (
  choices: [u8; 12],
  revisions: [Revision; 3],
  steps: Steps,
  first_rows: Rows,
) {
  (original, revised) = drafts_from(choices, [Revision.move(0, 3, 8)] + revisions)
  files: List<List<Text>> = [original, revised]
  var columns = 50
  var height = first_rows - 2
  var mode = Mode.lines
  var page = read_page(original, revised, columns)
  var viewer = Viewer.new(original, revised, (columns, height + 2))
  for step in steps {
    top = viewer.state.top
    (keys, distance) = step.input(columns, height)
    viewer.session.send_keys(keys)
    if step is :resize(new_columns, rows) {
      (columns, height) = (new_columns, rows - 2)
      viewer.session.resize((columns, rows))
    }

    if step is :switch { mode = mode.other() }
    if step is :resize(_, _) | :switch { page = read_page(original, revised, columns, mode) }

    _ = viewer.frame()
    if distance is some(rows) {
      // A page is a row shorter if a pin would hide that row from both screens.
      lower_top = if step is :page_down { top + height } else { top }
      overlaps = step is :page_down | :page_up and page.is_covered(files, lower_top, height + 2)
      scrolled = if overlaps { rows - rows.sign() } else { rows }
      expect viewer.state.top == (top + scrolled).clamp(0, max(page.rows.size - height, 0))
    }

    page.expect_shown_from(viewer.state.top, files, edit viewer)
  }
}

// One end of a move, as it's drawn. `lines` counts from 0.
data SeenEnd { label: Text, lines: List<Size> }

fn Page.ends_on(self, side: Side) -> List<SeenEnd> {
  var ends = List<SeenEnd>()
  for at, line in @lines(side) {
    if not line.is_moved { continue }
    if @rows[line.start].label is some(label) { ends.push(SeenEnd { label, lines: [] }) }
    ends[ends.size - 1].lines.push(at)
  }

  ends
}

// How a label names these lines.
fn SeenEnd.name(self) -> Text {
  (first, count) = (@lines[0] + 1, @lines.size)
  if count == 1 { "{first}" } else { "{first}-{first + count - 1}" }
}

// The lines at this end that weren't removed or added on the way.
fn SeenEnd.matched(self, seen: [SeenLine]) -> List<Size> {
  @lines.filter(at => seen[at].mark is "" | "~")
}

test "as drawn, a move's ends name each other, and a click on a line goes to its partner" (
  choices: [u8; 16],
  moved: (u8, u8, u8),
  revisions: [Revision; 4],
) {
  (original, revised) = drafts_from(choices, [Revision.move(moved.0, moved.1, moved.2)] + revisions)
  page = read_page(original, revised, 60)
  (sources, targets) = (page.ends_on(:left), page.ends_on(:right))
  expect sources.size == targets.size
  var viewer = Viewer.new(original, revised, (60, 3))
  for from in sources {
    to = targets.first_where(end => end.label.ends_with(" moved from {from.name()}"))
      else panic("no label names {from.name()}")
    went_down = page.left[from.lines[0]].start < page.right[to.lines[0]].start
    (there, back) = if went_down { ("↓", "↑") } else { ("↑", "↓") }
    expect from.label == "{there} moved to {to.name()}" and to.label.starts_with(back)
    expect from.lines.any(at => is_rare_sample(original[at], original, revised))
    expect to.lines.any(at => is_rare_sample(revised[at], original, revised))

    (lefts, rights) = (from.matched(page.left), to.matched(page.right))
    expect lefts.size == rights.size
    for nth, line in lefts {
      (left, right) = (page.left[line], page.right[rights[nth]])
      expect left.mark == right.mark and left.plain == right.plain
      viewer.state.scroll_to(left.start)
      for partner in [right, left] {
        viewer.session.send_keys(click_at(0, 1))
        shown = drawn_rows(edit viewer)[0]

        // An edit may have pushed the same words onto a later row.
        last = if partner.mark == "~" { partner.end - 1 } else { partner.start }
        expect partner.start <= viewer.state.top <= last and shown.is_selected
      }
    }
  }
}

test "spaces, tabs and hidden characters are drawn, and a change to them is highlighted" {
  var viewer = Viewer.new(["  a\tb  c"], ["  a\tb  c\x1b"], (53, 3))
  expect viewer.press("") == ["1 ~   a b  c            │1 ~   a b  c<U+001B>"]
  expect viewer.highlighted_words() == ["<U+001B>"]
}

test "a sign that's joined to the digit after it is drawn" {
  var viewer = Viewer.new(["Verse 1"], ["Verse \u{6dd}1"], (53, 3))
  expect viewer.press("") == ["1 ~ Verse 1             │1 ~ Verse <U+06DD>1"]
}

test "the last of many accents on a letter is drawn" {
  var viewer = Viewer.new([], ["e{"\u{301}".repeat(15)}\u{302}"], (280, 3))
  expect viewer.press("")[0].ends_with(" e{"<U+0301>".repeat(15)}<U+0302>")
}
