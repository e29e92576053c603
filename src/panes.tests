import ./helpers { Revision, Viewer, drafts_from }
import ./screens { read_page }

test "a heading names the file, and what its lines don't show" {
  expect heading(Document.new("a.txt", "one\n"), 10) == " a.txt    "
  expect heading(Document.new("drafts/march/a.txt", "one\r\n"), 20) == " …march/a.txt [CRLF]"
}

type Columns = Int where 35 <= it <= 90

test "as drawn, each pane is its file, and matched lines are level" (
  choices: [u8; 16],
  revisions: [Revision; 4],
  columns: Columns,
) {
  (original, revised) = drafts_from(choices, revisions)
  page = read_page(original, revised, columns)
  page.expect_matches_level()

  // A line that isn't marked as edited has no highlight.
  for (seen, lines) in [(page.left[..], original[..]), (page.right[..], revised[..])] {
    for at, line in seen { expect line.mark == "~" or line.plain == lines[at] }
  }
}

type Scrap = Size where it < 10
type Scraps = List<Scrap> where it.size <= 24

fn joined(scraps: [Scrap]) -> Text {
  texts = [" ", "     ", "\t", "a", "rent", "unbreakable", "春眠", "e\u{301}", "\x1b", "\u{200b}"]
  scraps.map(scrap => texts[scrap]).join("")
}

test "every space, tab and hidden character is drawn, wherever a line wraps" (
  start: Scraps,
  removed: Scraps,
  added: Scraps,
  end: Scraps,
  columns: Columns,
) {
  original: List<Text> = [joined(start + removed + end), joined(end)]
  revised: List<Text> = [joined(start + added + end), joined(end)]
  read_page(original, revised, columns).expect_matches_level()
}

test "spaces, tabs and hidden characters are drawn, and a change to them is highlighted" {
  var viewer = Viewer.new(["  a\tb  c"], ["  a\tb  c\x1b"], (53, 3))
  expect viewer.press("") == ["1 ~   a b  c            │1 ~   a b  c<U+001B>"]
  expect viewer.highlighted_words() == ["<U+001B>"]
}
