import random
import ./comparison { Comparison }
import ./document { Document }
import ./generators { Scrap, joined }
import ./helpers { compare, highlighted }
import ./samples { filled, payment, payments }

// Returns the content of both lines, with each altered byte replaced by `mask`.
fn masked(left: Str, right: Str, mask: Str, mode: Mode = :lines) -> List<Text> {
  files =
    [left, right].map(line => Units.new(Document { name: "a", lines: [line], remarks: [] }, mode))
  pair = Pair { left: 0, right: 0 }
  found = Highlights.new(files[0], files[1], [pair])
  Side.all.map(side => {
    var bytes = List<u8>()
    for at, byte in files[Int(side)].content(0) {
      if found.is_altered(pair, side, at, at + 1) { bytes.extend(mask) } else { bytes.push(byte) }
    }

    bytes.utf8_lossy()
  })
}

test "whole words are picked out" {
  expect masked("Pay 500 by Monday.", "Pay 5000 by next Monday!", "#")
    == ["Pay ### by Monday#", "Pay #### by #####Monday#"]
}

test "what isn't highlighted is the same on both sides" (left: Text, right: Text) {
  rest = masked(left, right, "")
  expect rest[0] == rest[1]
}

type Word = Size where it < 6

test "an edit to one word highlights that word, and no other" (words: List<Word>, place: u8) {
  texts = words.map(word => copy ["a", "rent", "Rent", "500", "café", "due_by"][word])
  at = place % (texts.size + 1)
  (before, after) =
    (texts[..at].map(word => "{word} ").join(""), texts[at..].map(word => " {word}").join(""))
  expect masked("{before}may{after}", "{before}must{after}", "#")
    == ["{before}###{after}", "{before}####{after}"]
}

test "by paragraphs, words that were joined or split are picked out, and no others" {
  (left, right, expected) = each(
    ("is non- exclusive here", "is  non-exclusive here", ["is#############here"; 2]),
    ("an e-mail too", "an e mail too", ["an######too", "an#####too"]),
    ("x a - b y", "x a-b y", ["x###y"; 2]),
    ("春眠 不觉", "春眠不觉", ["春######觉"; 2]),
    ("you may go", "you, if so, may go", ["youmaygo", "you######maygo"]),
  )
  expect masked(left, right, "#", :paragraphs) == expected.map(text => copy text)
}

const odd_in_words = [
  " ",
  " \t",
  "-",
  "a",
  "rent",
  "春",
  "\u{301}",
  "\u{a0}",
  "\u{200d}",
  "\u{6dd}",
]

test "by paragraphs, something other than filling is picked out, just if more than that differs" (
  start: List<Scrap>,
  removed: List<Scrap>,
  added: List<Scrap>,
  end: List<Scrap>,
) {
  (left, right) = (
    "<{joined(start + removed + end, odd_in_words)}>",
    "<{joined(start + added + end, odd_in_words)}>",
  )
  rest = masked(left, right, "", :paragraphs)
  expect rest[0] == rest[1]
  is_marked = masked(left, right, "#", :paragraphs).any(text => text.has('#'))
  expect is_marked == (left.words().list() != right.words().list())
}

fn unspaced(text: Str) -> Text { text.replace(" ", "") }

test "after a cut in a long list, only the cut and the edited words are highlighted" {
  (mode, side) = (each(Mode.all), each(Side.all))
  var longer = payments(1000, has_terms: true)
  var shorter = longer[..100] + longer[120..]
  for at in [0, 979] { shorter[at] = shorter[at].replace("shall", "may") }
  cut = unspaced(longer[100..120].join(""))
  if mode is :lines {
    (longer, shorter) = ([longer.join(" ")], [shorter.join(" ")])
  }

  compared = if side is :left {
    compare(longer, shorter, mode)
  } else {
    compare(shorter, longer, mode)
  }

  expect highlighted(compared, side.other()) == ["may", "may"]
  expect highlighted(compared, side).map(text => unspaced(text))
    == ["shall", "{cut.trim_prefix("Item")}Item", "shall"]
}

type ListStyle = payments | rows | one_number | chinese
type ItemCount = Size where 2 <= it <= 600
type FewCount = Size where it <= 4

// The items all differ. Each has the word "shall", and no more in common than its style gives it.
fn item(style: ListStyle, number: Int) -> Text {
  match style {
    :payments => payment(number, has_terms: true)
    :rows => "{number % 7},{number % 11},shall,{number % 13}"
    :one_number => "Flat {number} shall keep the stairs and the hall clean at all times."
    :chinese => "第{number}条房客 shall 付{number % 9}元。"
  }
}

// Returns how many stretches are highlighted on this side, and their bytes apart from spaces.
fn tally(compared: Comparison, side: Side) -> (Size, Int) {
  stretches = highlighted(compared, side)
  (stretches.size, stretches.sum(text => unspaced(text).size))
}

test "after one cut and a few edited words in any list, nothing else is highlighted" (
  style: ListStyle,
  count: ItemCount,
  edit_count: FewCount,
  mode: Mode,
  side: Side,
  seed: u64,
) {
  var rng = random.new(seed)
  items = List.filled_by(count, at => item(style, at + 1))
  size = 1 + rng.below(count / 2)
  start = rng.below(count - size + 1)
  var kept = items[..start] + items[start + size..]
  for _ in 0..edit_count {
    // The items next to the cut are the likeliest to be mistaken for part of it.
    at = [start - 1, start, rng.below(count)][rng.below(3)].clamp(0, kept.size - 1)
    kept[at] = kept[at].replace("shall", "may")
  }

  (longer, shorter) = ([items.join(" ")], [kept.join(" ")])
  (left, right) = if side is :left { (longer, shorter) } else { (shorter, longer) }
  compared = if mode is :lines {
    compare(left, right)
  } else {
    compare(filled(words_of(left[0]), 9), filled(words_of(right[0]), 14), mode)
  }

  // A list that lost too much isn't an edit at all.
  if compared.rows[0].kind is not :edited { return }
  edits = kept.count(each => each.contains("may"))
  cut = items[start..start + size].sum(each => unspaced(each).size)
  expect tally(compared, side.other()) == (edits, 3 * edits)
  (stretches, bytes) = tally(compared, side)
  expect stretches <= edits + 1 and bytes == cut + 5 * edits
}

fn words_of(text: Str) -> List<Text> { text.words().map(word => copy word) }

test "several long cuts in a list are each highlighted where they were made" (seed: u64) {
  var rng = random.new(seed)
  items = payments(1000, has_terms: true)
  var kept = copy items
  for start in [700, 400, 100] {
    kept[start] = kept[start].replace("shall", "may")
    from = start + 1 + rng.below(100)
    kept.remove_range(from, from + 1 + rng.below(150))
  }

  compared = compare(items, kept, :paragraphs)
  expect highlighted(compared, :right) == ["may", "may", "may"]
  expect highlighted(compared, :left).size == 6
}

test "a word that's edited next to a cut is picked out, though the cut has what it became" {
  items = payments(30, has_terms: true)
  kept = items[..9] + [items[9].replace("unit 20", "unit 34")] + items[20..]
  compared = compare(items, kept, :paragraphs)
  expect highlighted(compared, :right) == ["34"]
  expect highlighted(compared, :left).size == 2 and highlighted(compared, :left)[0] == "20"
}

test "a word between two insertions isn't taken into one" {
  expect masked(
    "You shall pay the rent by May.",
    "You shall at once pay all of the rent by May.",
    "",
  ) == ["You shall pay the rent by May."; 2].map(text => copy text)
}

// Highlights.new panics if the pieces don't cover both texts, or an edit can't be seen.
test "a long text of odd scraps can be compared in pieces" (seed: u64, mode: Mode) {
  var rng = random.new(seed)
  original: List<Scrap> = List.filled_by(rng.below(600), _ => rng.below(10))
  var revised = copy original
  for _ in 0..rng.below(6) {
    at = rng.below(revised.size + 1)
    revised.remove_range(at, min(at + rng.below([2, 150][rng.below(2)]), revised.size))
    if rng.below(2) == 0 { revised.insert(at, rng.below(10)) }
  }

  rest = masked("<{joined(original, odd_in_words)}>", "<{joined(revised, odd_in_words)}>", "", mode)
  expect rest[0] == rest[1]
}

type ListLength = Size where 2 <= it <= 700

test "when an item is cut from a numbered list in one paragraph, the others only change numbers" (
  count: ListLength,
  place: u16,
  has_label: Bool,
  side: Side,
) {
  // A long list has some titles twice.
  titles =
    List.filled_by(count, at => (at % 500).to_radix(2, 9).replace("0", "a").replace("1", "b"))
  cut = place % count
  kept = titles[..cut] + titles[cut + 1..]
  lists = [titles[..], kept[..]].map(each => {
    List.filled_by(
      each.size,
      at => "{if has_label { "Clause 4." } else { "" }}{at + 1}. {each[at]}",
    )
  })

  compared = compare(lists[Int(side)], lists[Int(side.other())], :paragraphs)
  for text in highlighted(compared, side.other()) { expect text.to_int() is not none }
}
