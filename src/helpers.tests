// What the tests of several modules share.
import random
import extra/term_ui as ui
import extra/tui { Frame, Run }
import ./app { App }
import ./comparison { Comparison }
import ./document { Document, Side }
import ./geometry { Geometry }
import ./units { Mode }
import ./view

pub fn compare(left: [Text], right: [Text], mode: Mode = :lines) -> Comparison {
  Comparison.new(document_of("old.txt", left), document_of("new.txt", right), mode)
}

// Also expects the same lines to be matched, in place or not, when the files are swapped.
pub fn compare_both_ways(left: [Text], right: [Text], mode: Mode = :lines) -> Comparison {
  (compared, swapped) = (compare(left, right, mode), compare(right, left, mode))
  for side in Side.all { expect fates(swapped, side.other()) == fates(compared, side) }
  compared
}

// Returns the partner in place of each line on this side, and whether that line moved.
pub fn fates(compared: Comparison, side: Side) -> List<(Size?, Bool)> {
  compared.rows.filter(row => row.unit(side) is not none).map(row => {
    (if row.kind is :unmatched { none } else { row.unit(side.other()) }, row.link is not none)
  })
}

// Returns each highlighted stretch on this side. By paragraphs, it's without its filling.
pub fn highlighted(compared: Comparison, side: Side) -> List<Text> {
  var stretches = List<Text>()
  for row in compared.rows.filter(each => each.kind is :edited) {
    content = compared.units(side).content(row.unit(side) else continue)
    var start: Size = 0
    for at in 0..=content.size {
      if compared.is_highlighted(row, side, at, at + 1) { continue }
      if start < at { stretches.push(content[start..at].utf8_lossy()) }
      start = at + 1
    }
  }

  stretches
}

pub fn double_spaced(lines: [Text]) -> List<Text> { lines.flat_map(line => [copy line, ""]) }

fn document_of(name: Str, lines: [Text]) -> Document {
  Document.new(name, lines.map(line => "{line}\n").join(""))
}

// Returns lines that have no word in common.
pub fn numbered(prefix: Str, count: Size) -> List<Text> {
  List.filled_by(count, at => "{prefix}{at + 1}")
}

pub fn lease_body() -> List<Text> {
  List.filled_by(100, at => "clause {at + 1} of this lease stays in its place")
}

// The same clauses, with a blank line between each two.
pub fn spaced_body() -> List<Text> { lease_body().join("\n\n").lines().map(line => copy line) }

// One paragraph, filled in two ways.
pub const wide_clause: List<Text> = [
  "The tenant shall keep the flat clean",
  "and shall report any damage within",
  "seven days of finding it.",
]

pub const narrow_clause: List<Text> = [
  "  The tenant shall keep the",
  "flat clean and shall report any",
  "damage within seven days",
  "of finding it.",
]

pub const closing: List<Text> = ["", "Signed by both parties."]

pub fn filled(words: [Text], words_to_a_line: Int) -> List<Text> {
  words.chunks(words_to_a_line).map(line => line.join(" "))
}

// Makes a paragraph of each line, and fills it at random. Some get short lines, and some long ones.
pub fn as_paragraphs(lines: [Text], seed: u64) -> List<Text> {
  var rng = random.new(seed), file = List<Text>()
  for at, line in lines {
    if at > 0 {
      file.push(if rng.below(8) == 0 { "  " } else { "" })
    }

    words_to_a_line = [1, 2, 5, 1000][rng.below(4)]
    var text = ""
    for word in line.words() {
      if not text.is_empty() and rng.below(words_to_a_line) == 0 {
        file.push(if rng.below(4) == 0 { "{text} " } else { text })
        text = ""
      }

      usual = if text.is_empty() { "" } else { " " }
      text.add("{[usual, usual, usual, "  ", "\t"][rng.below(5)]}{word}")
    }

    file.push(text)
  }

  file
}

// Returns a line of `size` words, and a version that keeps only the first `kept` of them. The two
// share `2 * kept` of their `2 * size + 1` words and pairs of words.
pub fn reworded(size: Size, kept: Size) -> (Text, Text) {
  start = numbered("kept", kept)
  (
    (start + numbered("old", size - kept)).join(" "),
    (start + numbered("new", size - kept)).join(" "),
  )
}

// Names each move, and then each line that was edited, removed or added. Lines count from 1, and an
// edit has `~` if it's in place and `>` if it's in a move.
pub fn report(left: [Text], right: [Text]) -> List<Text> { entries_of(compare(left, right)) }

pub fn entries_of(compared: Comparison) -> List<Text> {
  (left, right) = (compared.left.texts(), compared.right.texts())
  var entries = List<Text>()
  for move, from in compared.moves.left.passages {
    to = compared.moves.right.passages[move]
    entries.push("moved {from.first + 1}-{from.last + 1} to {to.first + 1}-{to.last + 1}")
  }

  for row in compared.rows {
    if row.edited_pair() is some(pair) and row.left is not none {
      entries.push(
        "{left[pair.left]} {if row.link is none { "~" } else { ">" }} {right[pair.right]}"
      )
    } else if row.kind is :unmatched {
      if row.left is some(at) { entries.push("- {left[at]}") }
      if row.right is some(at) { entries.push("+ {right[at]}") }
    }
  }

  entries
}

// The column and the row count from 0.
pub fn click_at(column: Int, row: Int) -> Text { "\x1b[<0;{column + 1};{row + 1}M" }

// Runs the view with no terminal.
pub data Viewer { state: App, session: ui.Session }

pub fn Viewer.new(left: [Text], right: [Text], size: (Int, Int), mode: Mode = :lines) -> Viewer {
  var viewer = Viewer { state: App.new(compare(left, right, mode)), session: ui.Session.new(size) }
  _ = viewer.frame()
  viewer
}

pub fn Viewer.frame(edit self) -> Frame {
  @session.render((edit provider) => with ui.View = edit provider { view.show(edit @state) })
}

// Types the keys, and returns the rows of the panes.
pub fn Viewer.press(edit self, keys: Str) -> List<Text> {
  @session.send_keys(keys)
  @columns(0, @shape().strip_column())
}

pub fn Viewer.shape(edit self) -> Geometry {
  frame = @frame()
  Geometry.of_screen(frame.columns, frame.rows, @state.compared.value) else panic("it's too small")
}

// Returns these columns of each row between the headings and the status line.
pub fn Viewer.columns(edit self, start: Size, end: Size) -> List<Text> {
  frame = @frame()
  frame.text().lines()[1..frame.rows - 1].map(line => {
    var part = Frame.new((end - start, 1))
    part.put(-start, 0, line, tui.Style {})
    copy part.text().trim_suffix("\n")
  })
}

// Returns what's red or green on each row of the panes.
fn Viewer.colored_runs(edit self) -> List<List<Run>> {
  frame = @frame()
  var panes = Frame.new((@shape().strip_column(), frame.rows))
  panes.put_frame(0, 0, frame)
  panes.runs()[1..frame.rows - 1].map(row => row.filter(run => run.style.color is :red | :green))
}

pub fn Viewer.highlighted_words(edit self) -> List<Text> {
  @colored_runs().flat_map(row => row.filter(run => run.style.reverse)).map(run => run.text)
}

// Says whether each row of the panes is drawn with a highlight, or marked as removed or added.
pub fn Viewer.rows_look_altered(edit self) -> List<Bool> {
  @colored_runs().map(row => row.any(run => run.style.reverse or run.text.trim() is "-" | "+"))
}

// Types the keys, and returns the message on the status line.
pub fn Viewer.status_after(edit self, keys: Str) -> Text {
  @session.send_keys(keys)
  frame = @frame()
  frame.text().lines()[frame.rows - 1].cut_text("  ").0.trim()
}

// An edit that leaves a line's words as they were.
pub type Retouch = shout | indent | double_a_space | pad | exclaim

fn Retouch.applied_to(self, line: Str) -> Text {
  match self {
    :shout => line.upper_ascii()
    :indent => "\t{line}"
    :double_a_space => if line.cut(' ') is (first, some(rest)) { "{first}  {rest}" } else { line }
    :pad => "{line} "
    :exclaim => "{line}!"
  }
}

// One step in making a pair of drafts. Each number is taken modulo what it chooses from.
pub type Revision =
  | insert(at: u8, line: u8)
  | remove(at: u8)
  | reword(at: u8)
  | retouch(at: u8, how: Retouch)
  | move(from: u8, count: u8, to: u8)

// Returns a text of blank, common, repeated, numbered and unique lines, and the same text after
// `revisions`.
pub fn drafts_from(choices: [u8], revisions: [Revision]) -> (List<Text>, List<Text>) {
  original = List.filled_by(choices.size, at => sample_line(choices[at], at))
  var revised = copy original
  for revision in revisions {
    size = revised.size
    match revision {
      :insert(at, line) => revised.insert(at % (size + 1), sample_line(line, at))
      _ if size == 0 => {}
      :remove(at) => _ = revised.remove(at % size)
      :reword(at) => revised[at % size].add(" too")
      :retouch(at, how) => revised[at % size] = how.applied_to(revised[at % size])
      :move(from, count, to) => {
        start = from % size
        end = min(start + 1 + count % 6, size)
        rest = revised[..start] + revised[end..]
        place = to % (rest.size + 1)
        revised = rest[..place] + revised[start..end] + rest[place..]
      }
    }
  }

  (original, revised)
}

fn sample_line(choice: u8, id: Int) -> Text {
  match (choice + id) % 8 {
    0 => ""
    1 => "Agreed."
    2 => "  * * *"
    3 => "See part {id % 3}"
    4 => "第{id}条 春眠不觉晓 cafe\u{301} 👩\u{200d}🔬"
    5 => "an_unbroken_word_that_is_wider_than_a_narrow_pane_{id}"
    6 => "{id}.1 {numbered("c{id}x", 1 + choice % 9).join(" ")}"
    else => numbered("w{id}x", 1 + choice % 9).join(" ")
  }
}

// The line has a word, and neither file has it four times. This only knows the sample lines' cases.
pub fn is_rare_sample(line: Str, left: [Text], right: [Text]) -> Bool {
  letters = bare(line)
  not letters.is_empty()
    and left.count(other => bare(other) == letters) < 4
    and right.count(other => bare(other) == letters) < 4
}

fn bare(line: Str) -> List<u8> {
  line.lower_ascii().bytes.filter(byte => byte.is_letter() or byte.is_digit())
}
