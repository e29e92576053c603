type Word = u64 where it < 3

fn distinct(first: Int, count: Size) -> List<u64> { List.filled_by(count, at => u64(first + at)) }

test "a block is found with 200 edited words around it, and not with 201" {
  (edits, is_found) = each((200, true), (201, false))
  longer = distinct(0, 9000)
  var shorter = longer[..1000] + longer[8000..]
  for at in 0..edits { shorter[7 * at + 3] = 10_000 }
  expected = [Split { left: 1000, right: 1000 }, Split { left: 1000, right: 8000 }]
  expect find_block(shorter, longer) == if is_found { expected } else { none }
}

test "a block with no edits is in the lowest place that it could be" (
  above: List<Word>,
  block: List<Word>,
  below: List<Word>,
) {
  shorter: List<u64> = (above + below).map(word => u64(word))
  longer: List<u64> = (above + block + below).map(word => u64(word))
  if block.is_empty() { return }
  [start, end] = find_block(longer, shorter) else panic("there is a block")
  expect longer[..start.left] + longer[end.left..] == shorter
  expect start.right == shorter.size or shorter[start.right] != longer[start.left]
}

test "anchors are runs that each list has once, in order" (one: List<Word>, other: List<Word>) {
  (left, right) = (one.map(word => u64(word)), other.map(word => u64(word)))
  anchors = find_anchors(left, right, 3)
  for at, anchor in anchors {
    run = left[anchor.left..anchor.left + 3]
    expect starts_of(run, left) == [anchor.left] and starts_of(run, right) == [anchor.right]
    expect at == 0 or anchors[at - 1].is_before(anchor)
  }
}

fn starts_of(run: [u64], words: [u64]) -> List<Int> {
  List.filled_by(words.size - run.size + 1, at => at).filter(at => words[at..at + run.size] == run)
}
