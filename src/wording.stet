// What a line says, how alike two lines are, and which lines are too common to mean much.
//
// By paragraphs, each "line" here and in the modules that do the matching is a whole paragraph,
// without its filling.
import fnv
import unicode
import ./units { Units }
import ./words { wording_of }

// A line that either file has this many times is very common.
const very_common_count = 4

pub data Line {
  text: Str,
  // Its words in lower case, with one space between them.
  wording: Text,
  // How many lines have the same letters and digits, in the file that has more of them.
  copies: Int,
  // A hash of its text without the digits.
  shape: u64,
  // Very many of its file's lines have that shape, so only the digits tell them apart.
  is_formula: Bool,
  // It's a paragraph whose own lines are all very common or wordless.
  is_boilerplate: Bool = false,
}

pub fn Line.is_blank(self) -> Bool { unicode.trim(@text).is_empty() }

// Only a distinctive line is evidence that two passages are the same one.
pub fn Line.is_distinctive(self) -> Bool {
  not @is_blank()
    and not @wording.is_empty()
    and @copies < very_common_count
    and not @is_boilerplate
}

// The lines of both files.
pub data Drafts { left: List<Line>, right: List<Line> }

pub fn Drafts.new(left: [Text], right: [Text]) -> Drafts {
  claim result.have_texts(left, right)
  claim every line in result.left { not line.is_boilerplate }
  claim every line in result.right { not line.is_boilerplate }
  claim every at, line in result.left { line.is_distinctive() == is_rare(left[at], left, right) }

  claim every at, line in result.right { line.is_distinctive() == is_rare(right[at], left, right) }

  left_wordings = left.map(text => wording_of(text))
  right_wordings = right.map(text => wording_of(text))
  left_letters = left_wordings.map(wording => letters_of(wording))
  right_letters = right_wordings.map(wording => letters_of(wording))
  in_left = tally(left_letters)
  in_right = tally(right_letters)
  prove every at in 0..left.size {
    copies_in(left, left[at]) == (in_left.get(left_letters[at]) else 0)
      and copies_in(right, left[at]) == (in_right.get(left_letters[at]) else 0)
  } by {
    counting_letters(left, left_letters, left[at], left_letters[at])
    counting_letters(right, right_letters, left[at], left_letters[at])
  }

  prove every at in 0..right.size {
    copies_in(left, right[at]) == (in_left.get(right_letters[at]) else 0)
      and copies_in(right, right[at]) == (in_right.get(right_letters[at]) else 0)
  } by {
    counting_letters(left, left_letters, right[at], right_letters[at])
    counting_letters(right, right_letters, right[at], right_letters[at])
  }

  Drafts {
    left: describe(left, left_wordings, left_letters, in_left, in_right),
    right: describe(right, right_wordings, right_letters, in_left, in_right),
  }
}

pub fn Drafts.of_units(left: Units, right: Units) -> Drafts {
  proved require left.mode == right.mode
  claim result.have_texts(left.texts(), right.texts())
  claim every at, line in result.left {
    line.is_distinctive() == is_rare_unit(left, at, left, right)
  }

  claim every at, line in result.right {
    line.is_distinctive() == is_rare_unit(right, at, left, right)
  }

  var drafts = Drafts.new(left.texts(), right.texts())
  if left.mode is :paragraphs {
    by_lines = Drafts.new(left.document.lines, right.document.lines)
    mark_boilerplate(edit drafts.left, left, by_lines.left)
    mark_boilerplate(edit drafts.right, right, by_lines.right)
  }

  drafts
}

fn mark_boilerplate(edit paragraphs: [Line], file: Units, lines: [Line]) {
  proved require paragraphs.size == file.size() and lines.size == file.document.lines.size
  claim paragraphs.size == old paragraphs.size
  claim every at, paragraph in paragraphs {
    paragraph == Line { ..(old paragraphs)[at], is_boilerplate: paragraph.is_boilerplate }
      and paragraph.is_boilerplate == every line in file.first_line(at)..file.first_line(at + 1) {
        not lines[line].is_distinctive()
      }
  }

  for at in 0..paragraphs.size {
    own = lines[file.first_line(at)..file.first_line(at + 1)]
    paragraphs[at].is_boilerplate = not own.any(line => line.is_distinctive())
  }
}

pub spec fn Drafts.have_texts(self, left: [Text], right: [Text]) -> Bool {
  @left.size == left.size
    and @right.size == right.size
    and (every at, line in @left { line.text == left[at] })
    and (every at, line in @right { line.text == right[at] })
}

// This unit of `file` is rare among the units, and has a line that's rare among the lines.
pub spec fn is_rare_unit(file: Units, unit: Size, left: Units, right: Units) -> Bool {
  unit < file.size()
    and is_rare(file.texts()[unit], left.texts(), right.texts())
    and any at in file.first_line(unit)..file.first_line(unit + 1) {
      is_rare(file.document.lines[at], left.document.lines, right.document.lines)
    }
}

// The line has a word, and neither file has it more than three times, ignoring case, spacing and
// punctuation.
pub spec fn is_rare(text: Str, left: [Text], right: [Text]) -> Bool {
  not unicode.trim(text).is_empty()
    and not wording_of(text).is_empty()
    and copies_in(left, text) <= 3
    and copies_in(right, text) <= 3
}

spec fn copies_in(lines: [Text], text: Str) -> Int {
  lines.count(line => letters_of(wording_of(line)) == letters_of(wording_of(text)))
}

proof fn counting_letters(lines: [Text], letters: [List<u8>], text: Str, key: [u8]) {
  require letters.size == lines.size and key == letters_of(wording_of(text))
  require every at, line in lines { letters[at] == letters_of(wording_of(line)) }
  claim copies_in(lines, text) == letters.count(each => each == key)

  last = lines.size - 1
  if last >= 0 { counting_letters(lines[..last], letters[..last], text, key) }
}

fn tally(keys: [List<u8>]) -> Map<List<u8>, Int> {
  claim every key: List<u8> { (result.get(key) else 0) == keys.count(each => each == key) }

  var counts = Map<List<u8>, Int>()
  for key in keys { counts.increment(key) }
  counts
}

fn describe(
  texts: [Text],
  take wordings: List<Text>,
  letters: [List<u8>],
  in_left: Map<List<u8>, Int>,
  in_right: Map<List<u8>, Int>,
) -> List<Line> {
  from texts
  require wordings.size == texts.size
  claim result.size == texts.size
  claim every at, line in result {
    line.text == texts[at]
      and line.wording == (old wordings)[at]
      and not line.is_boilerplate
      and line.copies == max(in_left.get(letters[at]) else 0, in_right.get(letters[at]) else 0)
  }

  shapes = texts.map(text => shape_of(text))
  var lines = List<Line>(), with_shape = Map<u64, Int>()
  for shape in shapes { with_shape.increment(shape) }
  for at, wording in take wordings {
    copies = max(in_left.get(letters[at]) else 0, in_right.get(letters[at]) else 0)
    is_formula = with_shape[shapes[at]] >= very_common_count
    lines.push(Line { text: texts[at], wording, copies, shape: shapes[at], is_formula })
  }

  lines
}

fn shape_of(text: Str) -> u64 {
  var shape: u64 = 0
  for char in text.chars {
    if not unicode.is_digit(char) { shape = hash_pair(shape, u64(Int(char))) }
  }

  shape
}

// What copies of a line share, even if one has "e-mail" and another "email". Lower case alone would
// keep ß apart from SS, and ς from Σ.
fn letters_of(wording: Str) -> List<u8> {
  if wording.is_ascii() { return without_spaces(wording) }
  in_parts = unicode.nfd(wording.replace(" ", ""))
  unicode.lower_simple(unicode.upper(in_parts)).into_bytes()
}

fn without_spaces(text: Str) -> List<u8> {
  var bytes = copy text.bytes
  bytes.retain(byte => byte != ' ')
  bytes
}

// Returns a hash of each word, and of each two words in a row, in sorted order. The two ends of the
// line count as words in those pairs. Without the pairs, any two long paragraphs would look alike.
pub fn Line.phrases(self) -> List<u64> {
  var phrases = List<u64>(), previous: u64 = 0
  for word in @wording.words() {
    current = fnv.hash_64(word)
    phrases.extend([current, hash_pair(previous, current)])
    previous = current
  }

  phrases.push(hash_pair(previous, 0))
  phrases.sort()
  phrases
}

fn hash_pair(first: u64, second: u64) -> u64 { first *% 0x9e37_79b9_7f4a_7c15 +% second +% 1 }

// Returns the percentage of their phrases that two lines share.
pub fn likeness(left_phrases: [u64], right_phrases: [u64]) -> Int {
  require not left_phrases.is_empty()

  var left = 0, right = 0, in_both = 0
  while left < left_phrases.size and right < right_phrases.size {
    (a, b) = (left_phrases[left], right_phrases[right])
    if a == b { in_both += 1 }
    if a <= b { left += 1 }
    if b <= a { right += 1 }
  }

  200 * in_both / (left_phrases.size + right_phrases.size)
}

// Returns none if the likeness is below `least`. The sizes alone settle that if one line is far
// longer, so the time depends only on the shorter.
pub fn likeness_of_at_least(least: Int, left_phrases: [u64], right_phrases: [u64]) -> Int? {
  (left, right) = (left_phrases.size, right_phrases.size)
  if 200 * min(left, right) < least * (left + right) { return none }
  found = likeness(left_phrases, right_phrases)
  if found >= least { found } else { none }
}
