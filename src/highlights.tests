// Returns both lines, with each altered byte replaced by `mask`.
fn masked(left: Str, right: Str, mask: Str) -> List<Text> {
  lines: List<Text> = [left, right]
  pair = Pair { left: 0, right: 0 }
  found = Highlights.new(lines[..1], lines[1..], [pair])
  Side.all.map(side => {
    var bytes = List<u8>()
    for at, byte in lines[Int(side)].bytes {
      if found.is_altered(pair, side, at, at + 1) { bytes.extend(mask) } else { bytes.push(byte) }
    }

    bytes.utf8_lossy()
  })
}

test "whole words are picked out" {
  expect masked("Pay 500 by Monday.", "Pay 5000 by next Monday!", "#")
    == ["Pay ### by Monday#", "Pay #### by #####Monday#"]
}

test "what isn't highlighted is the same on both sides" (left: Text, right: Text) {
  rest = masked(left, right, "")
  expect rest[0] == rest[1]
}

type Word = Size where it < 6

test "an edit to one word highlights that word, and no other" (words: List<Word>, place: u8) {
  texts = words.map(word => copy ["a", "rent", "Rent", "500", "café", "due_by"][word])
  at = place % (texts.size + 1)
  (before, after) =
    (texts[..at].map(word => "{word} ").join(""), texts[at..].map(word => " {word}").join(""))
  expect masked("{before}may{after}", "{before}must{after}", "#")
    == ["{before}###{after}", "{before}####{after}"]
}
