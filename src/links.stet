// Links each moved unit, which is a line or a paragraph, to its place at the move's other end.
import ./moves { Ends, Moves }
import ./pairs { Pair }

// `unit` is in the other file. It's this unit's partner, or else the nearest partner above.
pub data Link { move: Size, unit: Size, is_partner: Bool }

// A link for each unit of each file, if that unit moved.
pub data Links { left: List<Link?>, right: List<Link?> }

// The pairs are the moves' matched units. They come from a search that isn't proved, so each is
// checked here.
pub fn Links.new(moves: Moves, pairs: [Pair]) -> Links {
  claim follow_the_moves(result.left, moves.left, moves.right)
  claim follow_the_moves(result.right, moves.right, moves.left)
  claim partners_link_back(result.left, result.right)
  claim partners_link_back(result.right, result.left)

  var left: List<Link?> = List.filled(moves.left.move_of_unit.size, none)
  var right: List<Link?> = List.filled(moves.right.move_of_unit.size, none)
  for pair in pairs {
    // Only partners have links so far. The checks below keep one from overwriting another.
    invariant stay_in_their_moves(left, moves.left, moves.right)
    invariant stay_in_their_moves(right, moves.right, moves.left)
    invariant partners_link_back(left, right) and partners_link_back(right, left)

    move = moves.left.move_of_unit[pair.left] else panic("a moved unit is in no move")
    if moves.right.move_of_unit[pair.right] != move { panic("a unit's partner is in another move") }
    if left[pair.left] is not none or right[pair.right] is not none {
      panic("a unit has two partners")
    }

    left[pair.left] = Link { move, unit: pair.right, is_partner: true }
    right[pair.right] = Link { move, unit: pair.left, is_partner: true }
  }

  link_units_without_partners(edit left, moves.left, moves.right)
  link_units_without_partners(edit right, moves.right, moves.left)
  Links { left, right }
}

fn link_units_without_partners(edit links: List<Link?>, here: Ends, there: Ends) {
  proved require here.passages.size == there.passages.size
  proved require stay_in_their_moves(links, here, there)
  claim follow_the_moves(links, here, there)
  claim has_same_partners(links, old links)

  for unit, owner in here.move_of_unit {
    invariant stay_in_their_moves(links, here, there) and has_same_partners(links, old links)

    move = owner else continue
    if links[unit] is not none { continue }
    above = if unit > here.passages[move].first { links[unit - 1] } else { none }
    target = above?.unit else there.passages[move].first
    links[unit] = Link { move, unit: target, is_partner: false }
  }
}

// Just the units of a move have links, and each leads to a unit at that move's other end.
pub spec fn follow_the_moves(links: [Link?], here: Ends, there: Ends) -> Bool {
  stay_in_their_moves(links, here, there)
    and every unit, link in links { link?.move == here.move_of_unit[unit] }
}

spec fn stay_in_their_moves(links: [Link?], here: Ends, there: Ends) -> Bool {
  links.size == here.move_of_unit.size and every unit, each in links {
    if each is some(link) {
      here.move_of_unit[unit] == link.move
        and link.unit < there.move_of_unit.size
        and there.move_of_unit[link.unit] == link.move
    }
  }
}

pub spec fn partners_link_back(links: [Link?], other_links: [Link?]) -> Bool {
  every unit, each in links {
    if each is some(link) and link.is_partner {
      link.unit < other_links.size
        and other_links[link.unit] is some(back)
        and back.is_partner
        and back.unit == unit
    }
  }
}

spec fn has_same_partners(links: [Link?], before: [Link?]) -> Bool {
  links.size == before.size and every unit, each in links {
    each == before[unit] or (before[unit] is none and each is some(link) and not link.is_partner)
  }
}
