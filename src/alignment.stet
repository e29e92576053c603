// Matches lines that are in the same order in both files.
import ./edits { match_edited }
import ./gaps { fill_gaps, match_same }
import ./pairs { Lines, Pair }
import ./repeats { lower_gaps, make_room_for_edits }
import ./wording { Drafts }

// Returns the `anchors`, which have to be in order, with the matches that fit between them. An
// anchor may end up on a copy of its line. Blank lines go last, so that they can't pull a paragraph
// away from its edited version.
pub fn align(drafts: Drafts, lines: Lines, anchors: [Pair]) -> List<Pair> {
  same = fill_gaps(lines, anchors, gap => match_same(drafts, gap, with_blanks: false))
  with_room = make_room_for_edits(drafts, lines, same)
  edited = fill_gaps(lines, with_room, gap => match_edited(drafts, gap, _ => true))
  var pairs = fill_gaps(lines, edited, gap => match_same(drafts, gap, with_blanks: true))

  // Lowering can bring two identical lines into the same gap.
  loop {
    lowered = lower_gaps(drafts, lines, pairs)
    if lowered == pairs { return pairs }
    pairs = fill_gaps(lines, lowered, gap => match_same(drafts, gap, with_blanks: true))
    if pairs.size == lowered.size { return pairs }
  }
}
