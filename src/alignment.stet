// Matches lines that are in the same order in both files. `sketch` does that before any move is
// known, to leave loose just the lines that may have moved. `align` gives the matches that are
// shown.
//
// Both start from a diff, which takes any copy of a repeated line, and both correct that in two
// ways. `make_room_for_edits` takes the copy that lets an edited line keep its partner, and
// `lower_gaps` the one that shows a cut in one piece. Either can undo the other, so their order
// matters.
import ./backbone { split_backbone }
import ./edits { match_edited }
import ./evidence { follow_clues }
import ./gaps { fill_gaps, fill_with_same, match_same }
import ./pairs { Lines, Pair, positions }
import ./repeats { lower_gaps, make_room_for_edits }
import ./wording { Drafts }

// Returns the unchanged lines of the whole files, and any edits that had to be matched to tell
// which those are. Blank lines are left out, since they say nothing about what moved.
pub fn sketch(drafts: Drafts) -> List<Pair> {
  (left, right) = (positions(0, drafts.left.size), positions(0, drafts.right.size))
  lines = Lines { left, right }

  // No edit is matched yet, so nothing would stop lowering from taking back the room that was made
  // for one. That's why it goes first here.
  lowered = lower_gaps(drafts, lines, match_unchanged(drafts, lines))
  same = make_room_for_edits(drafts, lines, lowered)

  // If clues show that the diff set the wrong records side by side, the gaps between better anchors
  // get a new diff, and so are lowered again. The anchors include edits, which hold their own room.
  anchors = follow_clues(drafts, lines, same) else return same
  lower_gaps(drafts, lines, fill_with_same(drafts, lines, anchors, with_blanks: false))
}

// Past 500 changed lines, the library's diff goes by the lines that have no copy, and there may be
// none. A distinctive line has so few copies that they can all be tried.
fn match_unchanged(drafts: Drafts, lines: Lines) -> List<Pair> {
  var copies = Map<Text, List<Size>>(), candidates = List<Pair>()
  for at, line in reverse drafts.right {
    if line.is_distinctive() { copies.get_or_insert(line.text, []).push(at) }
  }

  for at, line in drafts.left {
    rights = copies.get(line.text) else continue
    for right in rights { candidates.push(Pair { left: at, right }) }
  }

  (anchors, _) = split_backbone(candidates, drafts.right.size, _ => 1)
  by_anchors = fill_with_same(drafts, lines, anchors, with_blanks: false)
  by_diff = match_same(drafts, lines, with_blanks: false)
  if by_anchors.size > by_diff.size { by_anchors } else { by_diff }
}

// Returns the `anchors`, which have to be in order, with the matches that fit between them. An
// anchor may end up on a copy of its line.
pub fn align(drafts: Drafts, lines: Lines, anchors: [Pair]) -> List<Pair> {
  // Blank lines wait for the edits, so that they can't pull a paragraph away from its edited
  // version.
  same = fill_with_same(drafts, lines, anchors, with_blanks: false)
  with_room = make_room_for_edits(drafts, lines, same)
  edited = fill_gaps(lines, with_room, gap => match_edited(drafts, gap, _ => true))
  var pairs = fill_with_same(drafts, lines, edited, with_blanks: true)

  // Lowering goes last here, since it decides where a cut is shown, and the edits now hold their
  // room. It can bring two identical lines into the same gap, so it repeats until no match is
  // added.
  loop {
    lowered = lower_gaps(drafts, lines, pairs)
    if lowered == pairs { return pairs }
    pairs = fill_with_same(drafts, lines, lowered, with_blanks: true)
    if pairs.size == lowered.size { return pairs }
  }
}
