import ./changes { Change }
import ./generators { Revision, as_paragraphs, drafts_from }
import ./helpers { compare }
import ./samples { filled, numbered }
import ./screens { PaneRow, drawn_rows, read_page }
import ./units { Mode }
import ./viewer { Viewer, click_at }

type SmallWidth = Width where it <= 40
type SmallHeight = Height where it <= 12

fn App.selected_change(self) -> Change {
  @compared.changes[@selected else panic("no change is selected")]
}

test "from every stop in a move, the link goes to that move's other end and back" (
  choices: [u8; 30],
  revisions: List<Revision>,
  width: SmallWidth,
  height: SmallHeight,
) {
  (original, revised) = drafts_from(choices, revisions)
  var state = App.new(compare(original, revised))
  state.resize(width, height)
  loop {
    state.next_change()
    if state.notice is not none { break }
    here = state.compared.rows[state.selected_change().start]
    if here.link is none { continue }
    var explorer = copy state
    for side in [here.moved_side().other(), here.moved_side()] {
      explorer.follow_link()
      shown = explorer.visible_rows().first_where(each => explorer.is_selected(each.row))
      there = explorer.compared.rows[shown?.row else panic("the selection isn't on the screen")]
      expect there.link?.move == here.link?.move and there.moved_side() == side
    }
  }
}

type Repeats = Size where 1 <= it <= 3
type Direction = down | up

// Repeating a line's text makes a paragraph of it, with any edit in several places.
fn paragraphs(lines: [Text], repeats: Repeats) -> List<Text> {
  lines.map(line => List.filled(repeats, copy line).join(" "))
}

// By paragraphs, each line becomes a paragraph, which the two files fill in different ways.
fn files_for(mode: Mode, original: [Text], revised: [Text], seed: u64) -> (List<Text>, List<Text>) {
  if mode is :lines { return (original, revised) }
  (as_paragraphs(original, seed), as_paragraphs(revised, ~seed))
}

// Returns the state in panes of this size, and the screen rows that have altered text. Those are
// read off a window that's tall enough for the whole text.
fn open_drafts(
  left: [Text],
  right: [Text],
  seed: u64,
  width: Width,
  height: Height,
) -> (App, List<Int>) {
  mode = each(Mode.all)
  (original, revised) = files_for(mode, left, right, seed)

  // The margins take more of the window as the line numbers get longer.
  var viewer = Viewer.new(original, revised, (80, 3), mode)
  columns = 80 + 2 * (width - viewer.shape().text_width)
  viewer.session.resize((columns, 3))
  expect viewer.shape().text_width == width
  viewer.session.resize((columns, viewer.state.layout.screen_rows.size + 3))
  looks_altered = viewer.rows_look_altered()
  viewer.session.resize((columns, height + 2))
  _ = viewer.frame()
  (viewer.state, List.filled_by(looks_altered.size, at => at).filter(at => looks_altered[at]))
}

// A pin in either pane covers some of the top row's text.
fn App.is_top_covered(self) -> Bool {
  Side.all.any(side => @pinned(side) is not none and @visible_rows()[0].piece(side) is not none)
}

fn App.shows(self, screen_row: Int) -> Bool {
  @top <= screen_row < @top + @height and not (screen_row == @top and @is_top_covered())
}

fn App.in_selection(self, screen_rows: [Int]) -> List<Int> {
  screen_rows.filter(at => @is_selected(@layout.screen_rows[at].row))
}

// The altered text that comes first in this direction is on the screen. The view starts a quarter
// of the panes above the change, unless that would hide it.
fn expect_arrival(state: App, direction: Direction, altered: [Int]) {
  own = state.in_selection(altered)
  nearest = if direction is :down { own.first() } else { own.last() }
  var from_start = copy state
  from_start.scroll_to(state.layout.tops[state.selected_change().start] - state.height / 4)
  if nearest is some(at) and not from_start.shows(at) {
    expect state.shows(at)
  } else {
    expect state.top == from_start.top
  }
}

test "n from the top, or p from the end, selects every change and shows all altered text" (
  choices: [u8; 12],
  revisions: List<Revision>,
  repeats: Repeats,
  seed: u64,
  width: SmallWidth,
  height: SmallHeight,
  direction: Direction,
) {
  (original, revised) = drafts_from(choices, revisions)
  (opened, altered) =
    open_drafts(paragraphs(original, repeats), paragraphs(revised, repeats), seed, width, height)
  var state = opened, unseen = copy altered, visited = List<Int>()
  row_count = state.layout.screen_rows.size
  if direction is :up { state.scroll_to(row_count) }
  for _ in 0..=row_count {
    was_selected = state.selected
    if direction is :down { state.next_change() } else { state.previous_change() }
    if state.notice is not none { break }
    unseen.retain(at => not state.shows(at))
    if state.selected != was_selected {
      visited.push(state.selected else panic("no change is selected"))
      expect_arrival(state, direction, altered)
    } else {
      // It only stays on a change to show altered text.
      expect state.in_selection(altered).any(at => state.shows(at))
    }
  }

  expect state.notice == if direction is :down { :no_change_below } else { :no_change_above }
  expect unseen == []
  if direction is :up { visited.reverse() }
  expect visited == List.filled_by(state.compared.changes.size, at => at)
}

test "from wherever I scroll to, n and p keep their direction and show the altered text that way" (
  choices: [u8; 12],
  revisions: List<Revision>,
  repeats: Repeats,
  seed: u64,
  width: SmallWidth,
  height: SmallHeight,
  direction: Direction,
  start: u8,
) {
  (original, revised) = drafts_from(choices, revisions)
  (opened, altered) =
    open_drafts(paragraphs(original, repeats), paragraphs(revised, repeats), seed, width, height)
  var state = opened
  row_count = state.layout.screen_rows.size
  state.scroll_to(start % row_count)
  var unseen = altered.filter(at => {
    if direction is :down {
      at >= state.bottom()
    } else {
      at < state.bottom() and not state.shows(at)
    }
  })

  for _ in 0..=row_count {
    (top, bottom) = (state.top, state.bottom())
    if direction is :down { state.next_change() } else { state.previous_change() }
    expect if direction is :down { state.bottom() > top } else { state.top < bottom }
    if state.notice is not none { break }
    unseen.retain(at => not state.shows(at))
  }

  expect state.notice is not none and unseen == []
}

type SmallEdit = replace | insert | delete | capitalize | comma | space
type SmallEdits = List<(SmallEdit, u8, u8)> where 1 <= it.size <= 4

fn SmallEdit.applied_to(self, word: Str) -> Text {
  match self {
    :replace => "x{word}"
    :insert => "{word} n{word}"
    :delete => ""
    :capitalize => word.upper_ascii()
    :comma => "{word},"
    :space => "{word} "
  }
}

// Returns paragraphs in which no word is repeated or is wider than a pane, and the same after some
// words were edited and one paragraph was moved. It's tried with and without clause numbers.
fn lightly_edited(sizes: [u8; 5], edits: SmallEdits, moved: (u8, u8)) -> (List<Text>, List<Text>) {
  var words =
    List.filled_by(5, at => numbered(["a", "b", "c", "d", "e"][at], 1 + (sizes[at] + 30) % 60))
  if each(false, true) { (words[0][0], words[3][0]) = ("1.", "2.") }
  var edited = copy words
  for (how, line, place) in edits {
    own = words[line % 5]
    at = own.size - 1 - place % own.size
    edited[line % 5][at] = how.applied_to(own[at])
  }

  var revised = edited.map(line => line.filter(word => word != "").join(" "))
  paragraph = revised.remove(moved.0 % 5)
  revised.insert(moved.1 % 5, paragraph)
  (words.map(line => line.join(" ")), revised)
}

fn PaneRow.looks_altered(self) -> Bool {
  @mark is "-" | "+" or @cells.any(cell => cell.is_reversed)
}

// The words on this row that have a highlight, or all of them if its line was removed or added.
fn PaneRow.altered_words(self) -> List<Text> {
  @cells
    .split_where(cell => cell.text == " ")
    .filter(word => @mark is "-" | "+" or word.any(cell => cell.is_reversed))
    .map(word => word.map(cell => cell.text[..]).join(""))
}

// Which words differ is read from the files, so an edit that got no highlight would be missed.
test "n or p picks out every small edit to long paragraphs, whether or not they moved" (
  sizes: [u8; 5],
  edits: SmallEdits,
  moved: (u8, u8),
  width: SmallWidth,
  height: SmallHeight,
  direction: Direction,
) {
  (original, revised) = lightly_edited(sizes, edits, moved)
  words = [original.join(" "), revised.join(" ")].map(text => text.words().map(word => copy word))
  var unseen_words = [0, 1].map(at => {
    // A word that only gained a comma is still there.
    words[at].filter(word => not words[1 - at].has(word) and not words[1 - at].has("{word},"))
  })

  // An edit to the spaces leaves no new word, but its row has to be shown too.
  columns = 2 * width + 13
  page = read_page(original, revised, columns)
  page.expect_matches_level()
  var unseen_rows = List
    .filled_by(page.rows.size, at => at)
    .filter(at => page.rows[at].left.looks_altered() or page.rows[at].right.looks_altered())

  var viewer = Viewer.new(original, revised, (columns, height + 2))
  (start, key) = if direction is :down { ("g", "n") } else { ("G", "p") }
  viewer.session.send_keys(start)
  for _ in 0..page.rows.size {
    if viewer.status_after(key).starts_with("No more changes") { break }
    unseen_rows.retain(at => not viewer.state.shows(at))
    for row in drawn_rows(edit viewer) {
      for side in Side.all {
        picked_out = row.pane(side).altered_words()
        unseen_words[Int(side)].retain(word => not picked_out.has(word))
      }
    }
  }

  expect viewer.status_after(key).starts_with("No more changes")
  expect unseen_words[0] == [] and unseen_words[1] == [] and unseen_rows == []
}

type PaneSizes = List<(SmallWidth, SmallHeight)> where 1 <= it.size <= 6

fn App.uncovered_rows(self) -> List<ScreenRow> {
  var shown = copy @visible_rows()
  if @pinned(:left) is not none { shown[0].left = none }
  if @pinned(:right) is not none { shown[0].right = none }
  shown
}

// The side, line and position of each altered byte on these screen rows.
fn App.altered_bytes(self, screen_rows: [ScreenRow]) -> Set<(Side, Size, Int)> {
  var found = Set<(Side, Size, Int)>()
  for screen_row in screen_rows {
    row = @compared.rows[screen_row.row]
    for side in Side.all {
      piece = screen_row.piece(side) else continue
      for at in piece.content_start..piece.content_end {
        if row.kind is :unmatched or @compared.is_highlighted(row, side, at, at + 1) {
          found.add((side, piece.line, at))
        }
      }
    }
  }

  found
}

test "n or p shows all altered text, however the window is resized on the way" (
  sizes: [u8; 5],
  edits: SmallEdits,
  moved: (u8, u8),
  seed: u64,
  pane_sizes: PaneSizes,
  direction: Direction,
) {
  (original, revised) = lightly_edited(sizes, edits, moved)
  mode = each(Mode.all)
  (left, right) = files_for(mode, paragraphs(original, 2), paragraphs(revised, 2), seed)
  var state = App.new(compare(left, right, mode))
  var unseen = state.altered_bytes(state.layout.screen_rows)
  state.resize(pane_sizes[0].0, pane_sizes[0].1)
  if direction is :up { state.go_to_end() }
  for press in 1..1000 {
    if direction is :down { state.next_change() } else { state.previous_change() }
    if state.notice is not none { break }
    unseen = unseen.difference(state.altered_bytes(state.uncovered_rows()))
    (width, height) = pane_sizes.get(press) else continue
    state.resize(width, height)
    unseen = unseen.difference(state.altered_bytes(state.uncovered_rows()))
  }

  expect state.notice is not none and unseen.keys() == []
}

type Step =
  | next
  | previous
  | enter
  | switch
  | click(u8)
  | scroll(i8)
  | resize(SmallWidth, SmallHeight)

fn App.place_shown(self) -> (List<ScreenRow>, Size?) { (copy @visible_rows(), @selected) }

// The move and the side of each moved row on the screen.
fn App.ends_shown(self) -> List<(Size, Side)> {
  @uncovered_rows().filter_map(each => {
    if each.left is none and each.right is none { return none }
    row = @compared.rows[each.row]
    row.link.map(link => (link.move, row.moved_side()))
  })
}

test "whatever came before, Enter goes to a move's other end, and a second one comes back" (
  choices: [u8; 20],
  revisions: List<Revision>,
  steps: List<Step>,
) {
  (original, revised) = drafts_from(choices, [Revision.move(0, 3, 12)] + revisions)
  var state = App.new(compare(original, revised))
  state.resize(12, 6)
  for step in steps {
    before = state.place_shown()
    match step {
      :next => state.next_change()
      :previous => state.previous_change()
      :enter => state.follow_link()
      :switch => state.switch_mode()
      :click(offset) => state.follow_link_at(offset % state.height)
      :scroll(rows) => state.scroll_by(rows)
      :resize(width, height) => state.resize(width, height)
    }

    var explorer = copy state
    explorer.follow_link()
    if step is :enter | :click(_) and state.place_shown() != before {
      expect explorer.place_shown() == before
    }

    ends = state.ends_shown()
    expect ends.is_empty()
      or ends.any(((move, side)) => explorer.ends_shown().has((move, side.other())))

    explorer.follow_link()
    expect explorer.place_shown() == state.place_shown()
  }
}

type RunLength = Size where it <= 8
type Rewrites = List<(RunLength, RunLength)> where it.size <= 4

// Returns two versions of a paragraph in which some runs of words were replaced, removed or added.
// The map says where each word should lead: to itself, to the start of what replaced it, or else to
// either of the words that it would be between.
fn rewritten(rewrites: Rewrites) -> (List<Text>, Map<Text, List<Text>>) {
  var versions: List<List<Text>> = [[], []], leads = Map<Text, List<Text>>()
  for at, (removed, added) in rewrites + [(0, 0)] {
    kept = numbered("k{at}_", 20)
    runs = [numbered("old{at}_", removed), numbered("new{at}_", added)]
    for word in kept { leads[word] = [word] }
    for side, run in runs {
      versions[side].append(kept + run)
      for word in run {
        leads[word] = if runs[1 - side].first() is some(first) {
          [first]
        } else {
          [kept[19], "k{at + 1}_1"]
        }
      }
    }
  }

  (versions.map(words => words.join(" ")), leads)
}

fn PaneRow.words(self) -> List<Text> {
  @cells.map(cell => cell.text[..]).join("").words().map(word => copy word)
}

type WordsToALine = Int where 1 <= it <= 15

// By paragraphs, this breaks the text into indented lines.
fn written_out(text: Str, mode: Mode, words_to_a_line: WordsToALine) -> List<Text> {
  if mode is :lines { return [text] }
  filled(text.split(' ').map(word => copy word), words_to_a_line).map(line => " {line}")
}

test "from any row of a moved paragraph, its link brings the same words to the same height" (
  rewrites: Rewrites,
  fillings: (WordsToALine, WordsToALine),
  side: Side,
  scrolled: u8,
  clicked: u8?,
  has_clause: Bool,
  width: SmallWidth,
  height: SmallHeight,
) {
  (versions, leads) = rewritten(rewrites)
  body = numbered("unmovable_clause_", 30)
  mode = each(Mode.all)
  gap: List<Text> = if mode is :lines { [] } else { [""] }
  title: List<Text> = if has_clause { ["1."] + gap } else { [] }
  original = title + written_out(versions[0], mode, fillings.0) + gap + body
  revised = title + body + gap + written_out(versions[1], mode, fillings.1)
  digits = "{max(original.size, revised.size)}".size
  var viewer = Viewer.new(original, revised, (2 * (width + digits) + 11, height + 2), mode)
  tops = copy viewer.state.layout.tops
  row = if side is :left { title.size } else { viewer.state.compared.rows.size - 1 }
  viewer.state.scroll_to(
    tops[row] - height + 1 + scrolled % (tops[row + 1] - tops[row] + height - 1)
  )
  before = drawn_rows(edit viewer).map(each => each.pane(side))
  moved = List.filled_by(height, at => at).filter(at => before[at].is_moved)
  if moved.is_empty() {
    // Only its last row is in the panes, and the pin covers that.
    expect before[0].is_pinned() and viewer.state.top == tops[row + 1] - 1
    expect viewer.status_after("\r").starts_with("No move is on the screen")
    return
  }

  (offset, keys) = if clicked is some(choice) {
    (moved[choice % moved.size], click_at(0, 1 + moved[choice % moved.size]))
  } else {
    (moved.first_where(at => before[at].looks_altered()) else moved[0], "\r")
  }

  // If only the space at its end is highlighted, the row leads to where that would be.
  from = before[offset]
  words = if from.looks_altered() {
    from.altered_words() + from.words().last_items(1)
  } else {
    from.words()
  }

  here = viewer.frame().text()
  viewer.session.send_keys(keys)
  landed = drawn_rows(edit viewer).map(each => each.pane(side.other()))
  after = landed.map(each => each.words())
  wanted = if landed[0].is_pinned() { max(offset, 1) } else { offset }
  found =
    List.filled_by(height, at => at).filter(at => after[at].any(each => leads[words[0]].has(each)))
  is_at_start = viewer.state.top == 0
  is_at_end = viewer.state.bottom() == viewer.state.layout.screen_rows.size
  expect found.any(
    at => at == wanted or (at < wanted and is_at_start) or (at > wanted and is_at_end)
  )
  _ = viewer.press("\r")
  expect viewer.frame().text() == here
}
