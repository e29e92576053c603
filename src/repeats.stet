// Chooses among the copies of a repeated line. These functions take pairs that are in order, and
// return as many, in order and with the same texts.
import ./digits { lines_with_versions }
import ./edits { match_edited }
import ./gaps { fill_gaps }
import ./pairs { Lines, Pair }
import ./wording { Drafts, Line }

// Among more changed lines than this, room is only made for those that differ just in digits.
// Searching them all again would double the time that a rewritten file takes.
const max_spare_lines = 5000

// Joins the gaps between the pairs where identical lines allow it, and puts each as low as it can
// go.
pub fn lower_gaps(drafts: Drafts, lines: Lines, pairs: [Pair]) -> List<Pair> {
  left = with_gaps_lowered(drafts.left, lines.left, pairs.map(pair => pair.left))
  right = with_gaps_lowered(drafts.right, lines.right, pairs.map(pair => pair.right))
  List.filled_by(pairs.size, at => Pair { left: left[at], right: right[at] })
}

// Each gap slides up, joining those that it meets, and then they all slide down.
fn with_gaps_lowered(file: [Line], lines: [Size], matched: [Size]) -> List<Size> {
  raised = close_up(file, lines.reversed(), matched.reversed(), file.size).reversed()
  close_up(file, lines, raised, -1)
}

// Goes through `lines` from the file's `edge`. A matched line that comes after a gap takes the
// gap's first line instead, if that's a copy of it. A gap that adjoins a move stays, since the move
// may be about to gather up its lines.
fn close_up(file: [Line], lines: [Size], matched: [Size], edge: Int) -> List<Size> {
  var closed = List<Size>(), gap_start = 0, at = 0
  for line in matched {
    while lines[at] != line { at += 1 }
    previous = if closed.is_empty() { edge } else { lines[gap_start - 1] }
    adjoins_move = (line - previous).abs() != at - gap_start + 1
    slides = not adjoins_move and file[lines[gap_start]].text == file[line].text
    chosen = if slides { gap_start } else { at }
    closed.push(lines[chosen])
    gap_start = chosen + 1
  }

  closed
}

// Puts the pairs on the copies that let the lines between them be matched as edits.
pub fn make_room_for_edits(drafts: Drafts, lines: Lines, pairs: [Pair]) -> List<Pair> {
  leeways = find_leeways(drafts, lines, pairs)
  fixed = leeways.filter(leeway => leeway.highest == leeway.lowest).map(leeway => leeway.now)
  if fixed.size == pairs.size { return fixed }
  fill_gaps(lines, fixed, gap => {
    (some(first), some(last)) = (gap.left.first(), gap.left.last()) else return []
    start = pairs.partition_point(pair => pair.left < first)
    inside = leeways[start..pairs.partition_point(pair => pair.left <= last)]
    if inside.is_empty() { return [] }
    var left = spare_lines(gap.left, inside, pair => pair.left)
    var right = spare_lines(gap.right, inside, pair => pair.right)
    if min(left.size, right.size) > max_spare_lines {
      (left, right) = lines_with_versions(drafts, Lines { left, right })
    }

    spare = Lines { left, right }
    fit_around(drafts, gap, inside, match_edited(drafts, spare, pair => has_room(inside, pair)))
  })
}

// Where a pair is, and how far up and down it could go if the others made way.
data Leeway { now: Pair, highest: Pair, lowest: Pair }

fn find_leeways(drafts: Drafts, lines: Lines, pairs: [Pair]) -> List<Leeway> {
  (left, right) = (pairs.map(pair => pair.left), pairs.map(pair => pair.right))
  highest_left = first_copies(drafts.left, lines.left, left)
  highest_right = first_copies(drafts.right, lines.right, right)
  lowest_left = first_copies(drafts.left, lines.left.reversed(), left.reversed()).reversed()
  lowest_right = first_copies(drafts.right, lines.right.reversed(), right.reversed()).reversed()
  List.filled_by(pairs.size, at => Leeway {
    now: pairs[at],
    highest: Pair { left: highest_left[at], right: highest_right[at] },
    lowest: Pair { left: lowest_left[at], right: lowest_right[at] },
  })
}

// Goes through `lines`, and takes the first copy of each wanted line in turn.
fn first_copies(file: [Line], lines: [Size], wanted: [Size]) -> List<Size> {
  var found = List<Size>()
  for line in lines {
    next = wanted.get(found.size) else break
    if file[line].text == file[next].text { found.push(line) }
  }

  found
}

// Leaves out the lines that a pair can't do without.
fn spare_lines(lines: [Size], leeways: [Leeway], line_of: fn(Pair) -> Size) -> List<Size> {
  var needed = Set<Size>()
  for leeway in leeways {
    if line_of(leeway.highest) == line_of(leeway.lowest) { needed.add(line_of(leeway.now)) }
  }

  lines.filter(line => not needed.has(line))
}

// Every pair that can't go above the edit can go below it.
fn has_room(leeways: [Leeway], edited: Pair) -> Bool {
  above = leeways.partition_point(leeway => leeway.highest.is_above(edited))
  above == leeways.size or edited.is_above(leeways[above].lowest)
}

// A pair that has been put as high as it can go, or else an edit.
data Slot { highest: Pair, now: Pair? }

// Merges the pairs with the edits, each as high as it can go, and returns where that leaves the
// pairs. An edit is dropped if the next pair can go neither above it nor below it.
fn fit_around(drafts: Drafts, gap: Lines, leeways: [Leeway], edits: [Pair]) -> List<Pair> {
  var slots = List<Slot>(), waiting = edits
  for leeway in leeways {
    var highest = highest_copies(drafts, gap, leeway.now, below(slots))
    while waiting.first() is some(edited) and not highest.is_above(edited) {
      waiting = waiting[1..]
      if not edited.is_above(leeway.lowest) { continue }
      slots.push(slot_for_edit(drafts, gap, edited, slots))

      // The search goes on from where it stopped, so that many edits don't each repeat it.
      highest = highest_copies(drafts, gap, leeway.now, lowest_of(highest, below(slots)))
    }

    slots.push(Slot { highest, now: leeway.now })
  }

  for edited in waiting { slots.push(slot_for_edit(drafts, gap, edited, slots)) }
  put_back(drafts, slots)
}

fn slot_for_edit(drafts: Drafts, gap: Lines, edited: Pair, above: [Slot]) -> Slot {
  Slot { highest: highest_copies(drafts, gap, edited, below(above)), now: none }
}

fn lowest_of(one: Pair, other: Pair) -> Pair {
  Pair { left: max(one.left, other.left), right: max(one.right, other.right) }
}

// Returns the first line of each file that the slots leave free.
fn below(slots: [Slot]) -> Pair {
  last = slots.last() else return Pair { left: 0, right: 0 }
  Pair { left: last.highest.left + 1, right: last.highest.right + 1 }
}

// Returns the first copies of the pair's lines, from `start` on.
fn highest_copies(drafts: Drafts, gap: Lines, pair: Pair, start: Pair) -> Pair {
  left = gap.left[gap.left.partition_point(line => line < start.left)..]
  right = gap.right[gap.right.partition_point(line => line < start.right)..]
  Pair {
    left: first_copies(drafts.left, left, [pair.left])[0],
    right: first_copies(drafts.right, right, [pair.right])[0],
  }
}

// Returns the pairs, each where it is now unless an edit is in the way.
fn put_back(drafts: Drafts, slots: [Slot]) -> List<Pair> {
  var pairs = List<Pair>(), floor = Pair { left: drafts.left.size, right: drafts.right.size }
  for slot in reverse slots {
    (highest, now) = (slot.highest, slot.now else slot.highest)
    floor = Pair {
      left: if highest.left <= now.left < floor.left { now.left } else { highest.left },
      right: if highest.right <= now.right < floor.right { now.right } else { highest.right },
    }

    if slot.now is not none { pairs.push(floor) }
  }

  pairs.reversed()
}
