// Sets the lines or paragraphs of the two files beside each other, before any wrapping.
import ./document { Side }
import ./links { Link, Links }
import ./pairs { Pair, match_each_with_itself }
import ./units { Units, the_same_lines_have_the_same_text }

// An unmatched row has a removed unit, an added unit, or one of each.
pub table Kind | is_altered: Bool {
  same         | false
  refilled     | false
  edited       | true
  unmatched    | true
}

// A side that has no unit is padding. A moved unit has a link, and a row to itself.
pub data Row { left: Size?, right: Size?, kind: Kind, link: Link? = none }

pub fn Row.unit(self, side: Side) -> Size? {
  match side {
    :left => @left
    :right => @right
  }
}

pub fn Row.is_changed(self) -> Bool { @kind.is_altered or @link is not none }

// The side that a moved row's unit is on.
pub fn Row.moved_side(self) -> Side {
  if @left is none { :right } else { :left }
}

// Returns an edited row's unit and its partner, which is on another row if it moved.
pub fn Row.edited_pair(self) -> Pair? {
  if @kind is not :edited { return none }
  Pair { left: try (@left else @link?.unit), right: try (@right else @link?.unit) }
}

pub fn arrange(left_units: Units, right_units: Units, pairs: [Pair], moved: Links) -> List<Row> {
  proved require left_units.mode == right_units.mode
  require every pair in pairs {
    pair.left < left_units.size() and pair.right < right_units.size()
  }

  require every at in 1..pairs.size {
    pairs[at - 1].left < pairs[at].left and pairs[at - 1].right < pairs[at].right
  }

  // A unit that's matched in place is in no move.
  require moved.left.size == left_units.size() and moved.right.size == right_units.size()
  require every pair in pairs {
    moved.left[pair.left] is none and moved.right[pair.right] is none
  }

  claim has_each_unit_in_order(result, left_units.size(), right_units.size())
  claim every row in result { is_truthful(row, left_units, right_units) }
  claim has_replacements_level(result)
  claim every row in result { has_its_units_link(row, moved) }
  claim every pair in pairs {
    any row in result { row.left == pair.left and row.right == pair.right }
  }

  spec are_alike =
    left_units.texts() == right_units.texts() and match_each_with_itself(pairs, left_units.size())
  claim if are_alike {
    every row in result { not row.is_changed() }
  }

  var rows = List<Row>(), left: Size = 0, right: Size = 0, matched: Size = 0
  while left < left_units.size() or right < right_units.size() {
    invariant left <= left_units.size() and right <= right_units.size() and matched <= pairs.size
    invariant if matched < pairs.size {
      left <= pairs[matched].left and right <= pairs[matched].right
    }

    invariant has_each_unit_in_order(rows, left, right)
    invariant if rows.last() is some(last) and last.link is none {
      (last.left is not none or left == (pairs.get(matched)?.left else left_units.size()))
        and (last.right is not none or right == (pairs.get(matched)?.right else right_units.size()))
    }

    invariant every pair in pairs[..matched] {
      any row in rows { row.left == pair.left and row.right == pair.right }
    }

    invariant if are_alike {
      left == matched and right == matched and every row in rows { not row.is_changed() }
    }

    next_pair = pairs.get(matched) else Pair { left: left_units.size(), right: right_units.size() }
    spare_left: Size? = if left < next_pair.left { left } else { none }
    spare_right: Size? = if right < next_pair.right { right } else { none }
    row = if spare_left is none and spare_right is none {
      matched += 1
      Row { left, right, kind: kind_of_match(left_units, left, right_units, right) }
    } else if spare_left is not none and moved.left[left] is some(link) {
      Row { left, right: none, kind: kind_of_link(left_units, left, right_units, link), link }
    } else if spare_right is not none and moved.right[right] is some(link) {
      Row { left: none, right, kind: kind_of_link(right_units, right, left_units, link), link }
    } else if spare_left is not none
        and spare_right is not none
        and left_units.texts()[left] == right_units.texts()[right] {
      // The search may miss a match when there are very many changes.
      Row { left, right, kind: kind_of_match(left_units, left, right_units, right) }
    } else {
      Row { left: spare_left, right: spare_right, kind: :unmatched }
    }

    rows.push(row)
    if row.left is not none { left += 1 }
    if row.right is not none { right += 1 }
  }

  rows
}

fn kind_of_match(here: Units, unit: Size, there: Units, partner: Size) -> Kind {
  proved require here.mode == there.mode
  claim result is not :unmatched
  claim (result is :same) == (here.lines_of(unit) == there.lines_of(partner))
  claim (result is :edited) == (here.texts()[unit] != there.texts()[partner])

  proof the_same_lines_have_the_same_text(here, unit, there, partner)
  if here.lines_of(unit) == there.lines_of(partner) { return :same }
  if here.texts()[unit] == there.texts()[partner] { :refilled } else { :edited }
}

fn kind_of_link(here: Units, unit: Size, there: Units, link: Link) -> Kind {
  proved require here.mode == there.mode

  if link.is_partner { kind_of_match(here, unit, there, link.unit) } else { :unmatched }
}

pub spec fn has_each_unit_in_order(rows: [Row], left_count: Int, right_count: Int) -> Bool {
  rows.filter_map(row => row.left) == range_list(0, left_count)
    and rows.filter_map(row => row.right) == range_list(0, right_count)
}

// A unit is called the same if its partner has the same lines, refilled if only their filling
// differs, and otherwise edited. It's only called removed or added if it has no partner, and the
// unit beside it is different.
pub spec fn is_truthful(row: Row, left_units: Units, right_units: Units) -> Bool {
  if row.link is some(link) {
    if link.is_partner == (row.kind is :unmatched) { return false }
    if not link.is_partner { return true }
  }

  (some(left), some(right)) =
    (row.left else row.link?.unit, row.right else row.link?.unit) else return row.kind is :unmatched
  left < left_units.size()
    and right < right_units.size()
    and (row.kind is :same) == (left_units.lines_of(left) == right_units.lines_of(right))
    and (row.kind is :same | :refilled) == (left_units.texts()[left] == right_units.texts()[right])
}

// Removed units are set beside the units that were added in their place, for as long as there are
// both. So `is_truthful` can't be met by putting one file below the other.
pub spec fn has_replacements_level(rows: [Row]) -> Bool {
  opaque
  every at in 1..rows.size {
    (above, row) = (rows[at - 1], rows[at])
    if above.link is none and row.link is none and row.kind is :unmatched {
      (above.left is not none or row.left is none)
        and (above.right is not none or row.right is none)
    }
  }
}

pub spec fn has_its_units_link(row: Row, moved: Links) -> Bool {
  match (row.left, row.right) {
    (some(left), none) => left < moved.left.size and row.link == moved.left[left]
    (none, some(right)) => right < moved.right.size and row.link == moved.right[right]
    (some(left), some(right)) => row.link is none
      and left < moved.left.size
      and moved.left[left] is none
      and right < moved.right.size
      and moved.right[right] is none
    (none, none) => false
  }
}
