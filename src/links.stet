// Links each moved line to its place at the move's other end.
import ./moves { Ends, Moves }
import ./pairs { Pair }

// `line` is in the other file. It's this line's partner, or else the nearest partner above.
pub data Link { move: Size, line: Size, is_partner: Bool }

// A link for each line of each file, if that line moved.
pub data Links { left: List<Link?>, right: List<Link?> }

// The pairs are the moves' matched lines. They come from a search that isn't proved, so each is
// checked here.
pub fn Links.new(moves: Moves, pairs: [Pair]) -> Links {
  claim follow_the_moves(result.left, moves.left, moves.right)
  claim follow_the_moves(result.right, moves.right, moves.left)
  claim partners_link_back(result.left, result.right)
  claim partners_link_back(result.right, result.left)

  var left: List<Link?> = List.filled(moves.left.move_of_line.size, none)
  var right: List<Link?> = List.filled(moves.right.move_of_line.size, none)
  for pair in pairs {
    // Only partners have links so far. The checks below keep one from overwriting another.
    invariant stay_in_their_moves(left, moves.left, moves.right)
    invariant stay_in_their_moves(right, moves.right, moves.left)
    invariant partners_link_back(left, right) and partners_link_back(right, left)

    move = moves.left.move_of_line[pair.left] else panic("a moved line is in no move")
    if moves.right.move_of_line[pair.right] != move { panic("a line's partner is in another move") }
    if left[pair.left] is not none or right[pair.right] is not none {
      panic("a line has two partners")
    }

    left[pair.left] = Link { move, line: pair.right, is_partner: true }
    right[pair.right] = Link { move, line: pair.left, is_partner: true }
  }

  link_lines_without_partners(edit left, moves.left, moves.right)
  link_lines_without_partners(edit right, moves.right, moves.left)
  Links { left, right }
}

fn link_lines_without_partners(edit links: List<Link?>, here: Ends, there: Ends) {
  proved require here.passages.size == there.passages.size
  proved require stay_in_their_moves(links, here, there)
  claim follow_the_moves(links, here, there)
  claim has_same_partners(links, old links)

  for line, owner in here.move_of_line {
    invariant stay_in_their_moves(links, here, there) and has_same_partners(links, old links)

    move = owner else continue
    if links[line] is not none { continue }
    above = if line > here.passages[move].first { links[line - 1] } else { none }
    target = above?.line else there.passages[move].first
    links[line] = Link { move, line: target, is_partner: false }
  }
}

// Just the lines of a move have links, and each leads to a line at that move's other end.
pub spec fn follow_the_moves(links: [Link?], here: Ends, there: Ends) -> Bool {
  stay_in_their_moves(links, here, there)
    and every line, link in links { link?.move == here.move_of_line[line] }
}

spec fn stay_in_their_moves(links: [Link?], here: Ends, there: Ends) -> Bool {
  links.size == here.move_of_line.size and every line, each in links {
    if each is some(link) {
      here.move_of_line[line] == link.move
        and link.line < there.move_of_line.size
        and there.move_of_line[link.line] == link.move
    }
  }
}

pub spec fn partners_link_back(links: [Link?], other_links: [Link?]) -> Bool {
  every line, each in links {
    if each is some(link) and link.is_partner {
      link.line < other_links.size
        and other_links[link.line] is some(back)
        and back.is_partner
        and back.line == line
    }
  }
}

spec fn has_same_partners(links: [Link?], before: [Link?]) -> Bool {
  links.size == before.size and every line, each in links {
    each == before[line] or (before[line] is none and each is some(link) and not link.is_partner)
  }
}
