type SmallLine = Int where 0 <= it < 8
type Weight = Int where 1 <= it <= 20

fn is_in_order(pairs: [Pair]) -> Bool {
  every at in 1..pairs.size { pairs[at - 1].right < pairs[at].right }
}

test "no set of pairs in order is heavier than the backbone" (drawn: [(SmallLine, Weight); 7]) {
  pairs = List.filled_by(drawn.size, at => Pair { left: at, right: drawn[at].0 })
  (backbone, strays) = split_backbone(pairs, 8, pair => drawn[pair.left].1)
  expect is_in_order(backbone)
  expect (backbone + strays).sorted_by(pair => pair.left) == pairs
  for choice in 0..(1 << 7) {
    subset = pairs.filter(pair => (choice >> pair.left) % 2 == 1)
    if is_in_order(subset) {
      expect subset.sum(pair => drawn[pair.left].1) <= backbone.sum(pair => drawn[pair.left].1)
    }
  }
}
