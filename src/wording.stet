// What a line says, how alike two lines are, and which lines are too common to mean much.
import fnv
import unicode

// A wording that's on this many lines of either file is very common.
const very_common_count = 4

pub data Line {
  text: Str,
  // Its words in lower case, with one space between them.
  wording: Text,
  // How many lines have this wording, in the file that has more of them.
  copies: Int,
}

pub fn Line.is_blank(self) -> Bool { unicode.trim(@text).is_empty() }

// Only a distinctive line is evidence that two passages are the same one.
pub fn Line.is_distinctive(self) -> Bool {
  not @is_blank() and not @wording.is_empty() and @copies < very_common_count
}

// The lines of both files.
pub data Drafts { left: List<Line>, right: List<Line> }

pub fn Drafts.new(left: [Text], right: [Text]) -> Drafts {
  claim result.left.size == left.size and result.right.size == right.size
  claim every at, line in result.left {
    if line.is_distinctive() { is_rare(left[at], left, right) }
  }

  claim every at, line in result.right {
    if line.is_distinctive() { is_rare(right[at], left, right) }
  }

  left_wordings = left.map(text => wording_of(text))
  right_wordings = right.map(text => wording_of(text))
  in_left = tally(left_wordings)
  in_right = tally(right_wordings)

  // Identical lines have the same wording, so its tally counts all of them.
  prove every at in 0..left.size {
    covers_copies(left[at], left_wordings[at], left, in_left)
      and covers_copies(left[at], left_wordings[at], right, in_right)
  } by {
    copies_share_a_wording(right, right_wordings, left[at], left_wordings[at])
  }

  prove every at in 0..right.size {
    covers_copies(right[at], right_wordings[at], left, in_left)
      and covers_copies(right[at], right_wordings[at], right, in_right)
  } by {
    copies_share_a_wording(left, left_wordings, right[at], right_wordings[at])
  }

  Drafts {
    left: describe(left, left_wordings, in_left, in_right),
    right: describe(right, right_wordings, in_left, in_right),
  }
}

// The line isn't blank, and neither file has it more than three times.
pub spec fn is_rare(text: Str, left: [Text], right: [Text]) -> Bool {
  not unicode.trim(text).is_empty()
    and left.count(line => line == text) <= 3
    and right.count(line => line == text) <= 3
}

fn tally(wordings: [Text]) -> Map<Text, Int> {
  claim every wording: Text {
    (result.get(wording) else 0) == wordings.count(each => each == wording)
  }

  var counts = Map<Text, Int>()
  for wording in wordings { counts.increment(wording) }
  counts
}

fn describe(
  texts: [Text],
  wordings: [Text],
  in_left: Map<Text, Int>,
  in_right: Map<Text, Int>,
) -> List<Line> {
  from texts
  claim result.size == texts.size
  claim every at, line in result {
    line.text == texts[at]
      and line.copies == max(in_left.get(wordings[at]) else 0, in_right.get(wordings[at]) else 0)
  }

  var lines = List<Line>()
  for at, text in texts {
    wording = wordings[at]
    copies = max(in_left.get(wording) else 0, in_right.get(wording) else 0)
    lines.push(Line { text, wording, copies })
  }

  lines
}

spec fn covers_copies(text: Str, wording: Str, lines: [Text], counts: Map<Text, Int>) -> Bool {
  lines.count(line => line == text) <= (counts.get(wording) else 0)
}

proof fn copies_share_a_wording(lines: [Text], wordings: [Text], text: Str, wording: Str) {
  require wordings.size == lines.size
  require every at, line in lines {
    if line == text { wordings[at] == wording }
  }

  claim lines.count(line => line == text) <= wordings.count(each => each == wording)

  last = lines.size - 1
  if last >= 0 {
    copies_share_a_wording(lines[..last], wordings[..last], text, wording)
  }
}

// Chinese and Japanese have no spaces, so each wide letter counts as a word.
fn wording_of(text: Str) -> Text {
  var wording = "", is_in_word = false
  for char in text.chars {
    if not unicode.is_letter(char) and not unicode.is_digit(char) {
      is_in_word = false
      continue
    }

    is_wide = unicode.char_width(char) == 2
    if (is_wide or not is_in_word) and not wording.is_empty() { wording.push(' ') }
    wording.push_char(unicode.lower_char(char))
    is_in_word = not is_wide
  }

  wording
}

// Returns a hash of each word, and of each two words in a row, in sorted order. The two ends of the
// line count as words in those pairs. Without the pairs, any two long paragraphs would look alike.
pub fn Line.phrases(self) -> List<u64> {
  var phrases = List<u64>(), previous: u64 = 0
  for word in @wording.words() {
    current = fnv.hash_64(word)
    phrases.extend([current, hash_pair(previous, current)])
    previous = current
  }

  phrases.push(hash_pair(previous, 0))
  phrases.sort()
  phrases
}

fn hash_pair(first: u64, second: u64) -> u64 { first *% 0x9e37_79b9_7f4a_7c15 +% second +% 1 }

// Returns the percentage of their phrases that two lines share.
pub fn likeness(left_phrases: [u64], right_phrases: [u64]) -> Int {
  require not left_phrases.is_empty()

  var left = 0, right = 0, in_both = 0
  while left < left_phrases.size and right < right_phrases.size {
    (a, b) = (left_phrases[left], right_phrases[right])
    if a == b { in_both += 1 }
    if a <= b { left += 1 }
    if b <= a { right += 1 }
  }

  200 * in_both / (left_phrases.size + right_phrases.size)
}
