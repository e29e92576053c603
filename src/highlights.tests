import ./document { Document }
import ./helpers { compare, highlighted }

// Returns the content of both lines, with each altered byte replaced by `mask`.
fn masked(left: Str, right: Str, mask: Str, mode: Mode = :lines) -> List<Text> {
  files =
    [left, right].map(line => Units.new(Document { name: "a", lines: [line], remarks: [] }, mode))
  pair = Pair { left: 0, right: 0 }
  found = Highlights.new(files[0], files[1], [pair])
  Side.all.map(side => {
    var bytes = List<u8>()
    for at, byte in files[Int(side)].content(0) {
      if found.is_altered(pair, side, at, at + 1) { bytes.extend(mask) } else { bytes.push(byte) }
    }

    bytes.utf8_lossy()
  })
}

test "whole words are picked out" {
  expect masked("Pay 500 by Monday.", "Pay 5000 by next Monday!", "#")
    == ["Pay ### by Monday#", "Pay #### by #####Monday#"]
}

test "what isn't highlighted is the same on both sides" (left: Text, right: Text) {
  rest = masked(left, right, "")
  expect rest[0] == rest[1]
}

type Word = Size where it < 6

test "an edit to one word highlights that word, and no other" (words: List<Word>, place: u8) {
  texts = words.map(word => copy ["a", "rent", "Rent", "500", "café", "due_by"][word])
  at = place % (texts.size + 1)
  (before, after) =
    (texts[..at].map(word => "{word} ").join(""), texts[at..].map(word => " {word}").join(""))
  expect masked("{before}may{after}", "{before}must{after}", "#")
    == ["{before}###{after}", "{before}####{after}"]
}

test "by paragraphs, words that were joined or split are picked out, and no others" {
  (left, right, expected) = each(
    ("is non- exclusive here", "is  non-exclusive here", ["is#############here"; 2]),
    ("an e-mail too", "an e mail too", ["an######too", "an#####too"]),
    ("x a - b y", "x a-b y", ["x###y"; 2]),
    ("春眠 不觉", "春眠不觉", ["春######觉"; 2]),
    ("you may go", "you, if so, may go", ["youmaygo", "you######maygo"]),
  )
  expect masked(left, right, "#", :paragraphs) == expected.map(text => copy text)
}

type Scrap = Size where it < 10

fn paragraph_of(scraps: [Scrap]) -> Text {
  texts = [" ", " \t", "-", "a", "rent", "春", "\u{301}", "\u{a0}", "\u{200d}", "\u{6dd}"]
  "<{scraps.map(scrap => texts[scrap]).join("")}>"
}

test "by paragraphs, something other than filling is picked out, just if more than that differs" (
  start: List<Scrap>,
  removed: List<Scrap>,
  added: List<Scrap>,
  end: List<Scrap>,
) {
  (left, right) = (paragraph_of(start + removed + end), paragraph_of(start + added + end))
  rest = masked(left, right, "", :paragraphs)
  expect rest[0] == rest[1]
  is_marked = masked(left, right, "#", :paragraphs).any(text => text.has('#'))
  expect is_marked == (left.words().list() != right.words().list())
}

fn payment(number: Int) -> Text {
  (amount, unit, day) = (100 + 37 * number % 900, 7 * number % 50, 1 + number % 28)
  "Item {number}: the tenant shall pay {amount} pounds for unit {unit} by day {day}."
}

fn unspaced(text: Str) -> Text { text.replace(" ", "") }

test "after a cut in a long list, only the cut and the edited words are highlighted" {
  (mode, side) = (each(Mode.all), each(Side.all))
  var longer = List.filled_by(1000, at => payment(at + 1))
  var shorter = longer[..100] + longer[120..]
  for at in [0, 979] { shorter[at] = shorter[at].replace("shall", "may") }
  cut = unspaced(longer[100..120].join(""))
  if mode is :lines {
    (longer, shorter) = ([longer.join(" ")], [shorter.join(" ")])
  }

  compared = if side is :left {
    compare(longer, shorter, mode)
  } else {
    compare(shorter, longer, mode)
  }

  expect highlighted(compared, side.other()) == ["may", "may"]
  expect highlighted(compared, side).map(text => unspaced(text))
    == ["shall", "{cut.trim_prefix("Item")}Item", "shall"]
}
