// Compares two lists of lines, and describes the answer in a form that tests can spell out.
import ./comparison { Comparison }
import ./document { Document, Side }
import ./samples { body }
import ./units { Mode }

pub fn compare(left: [Text], right: [Text], mode: Mode = :lines) -> Comparison {
  Comparison.new(document_of("old.txt", left), document_of("new.txt", right), mode)
}

// Also expects the same lines to be matched, in place or not, when the files are swapped.
pub fn compare_both_ways(left: [Text], right: [Text], mode: Mode = :lines) -> Comparison {
  (compared, swapped) = (compare(left, right, mode), compare(right, left, mode))
  for side in Side.all { expect fates(swapped, side.other()) == fates(compared, side) }
  compared
}

// Returns the partner in place of each line on this side, and whether that line moved.
pub fn fates(compared: Comparison, side: Side) -> List<(Size?, Bool)> {
  compared.rows.filter(row => row.unit(side) is not none).map(row => {
    (if row.kind is :unmatched { none } else { row.unit(side.other()) }, row.link is not none)
  })
}

// Returns each highlighted stretch on this side. By paragraphs, it's without its filling.
pub fn highlighted(compared: Comparison, side: Side) -> List<Text> {
  var stretches = List<Text>()
  for row in compared.rows.filter(each => each.kind is :edited) {
    content = compared.units(side).content(row.unit(side) else continue)
    var start: Size = 0
    for at in 0..=content.size {
      if compared.is_highlighted(row, side, at, at + 1) { continue }
      if start < at { stretches.push(content[start..at].utf8_lossy()) }
      start = at + 1
    }
  }

  stretches
}

fn document_of(name: Str, lines: [Text]) -> Document {
  Document.new(name, lines.map(line => "{line}\n").join(""))
}

// Names each move, and then each line that was edited, removed or added. Lines count from 1, and an
// edit has `~` if it's in place and `>` if it's in a move.
pub fn report(left: [Text], right: [Text]) -> List<Text> { entries_of(compare(left, right)) }

pub fn entries_of(compared: Comparison) -> List<Text> {
  (left, right) = (compared.left.texts(), compared.right.texts())
  var entries = move_entries(compared)
  for row in compared.rows {
    if row.edited_pair() is some(pair) and row.left is not none {
      entries.push(
        "{left[pair.left]} {if row.link is none { "~" } else { ">" }} {right[pair.right]}"
      )
    } else if row.kind is :unmatched {
      if row.left is some(at) { entries.push("- {left[at]}") }
      if row.right is some(at) { entries.push("+ {right[at]}") }
    }
  }

  entries
}

// Returns just the moves of `report`.
pub fn moves_of(left: [Text], right: [Text]) -> List<Text> { move_entries(compare(left, right)) }

fn move_entries(compared: Comparison) -> List<Text> {
  List.filled_by(compared.moves.seeds.size, move => {
    (from, to) = (compared.moves.left.passages[move], compared.moves.right.passages[move])
    "moved {from.first + 1}-{from.last + 1} to {to.first + 1}-{to.last + 1}"
  })
}

// Returns the moves when `before` is at the top of one file, and `after` at the end of the other.
pub fn sent_to_end(before: [Text], after: [Text]) -> List<Text> {
  moves_of(before + body(), body() + after)
}

// Returns the lines on this side that are in a change, counting from 1.
pub fn changed_lines(compared: Comparison, side: Side) -> List<Size> {
  compared.rows.filter(row => row.is_changed()).filter_map(row => (try row.unit(side)) + 1)
}
