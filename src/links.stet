// Links each moved line to its place at the move's other end.
import ./document { Side }
import ./matching { Matching }

// `line` is in the other file. It's this line's partner, or else the nearest partner above.
pub data Link { move: Size, line: Size, is_partner: Bool }

// A link for each line of each file, if that line moved.
pub data Links { left: List<Link?>, right: List<Link?> }

pub fn Links.new(matched: Matching) -> Links {
  Links { left: links_from(matched, :left), right: links_from(matched, :right) }
}

fn links_from(matched: Matching, side: Side) -> List<Link?> {
  here = matched.moves.ends(side)
  there = matched.moves.ends(side.other())
  partners = Map.of(matched.moved, pair => (pair.line(side), pair.line(side.other())))
  var links: List<Link?> = List.filled(here.move_of_line.size, none)
  for move, passage in here.passages {
    var target = there.passages[move].first
    for line in passage.first..=passage.last {
      if partners.get(line) is some(partner) { target = partner }
      links[line] = Link { move, line: target, is_partner: partners.has(line) }
    }
  }

  links
}
