// What a word is. That depends on why it's asked, so there are three answers. For "Non-exclusive.":
//
// - `wording_of` is for telling whether lines are alike, which case and punctuation mustn't affect.
//   It gives "non" and "exclusive".
// - `each_word` is for finding what was altered, which may be any character. It gives "Non", "-",
//   "exclusive" and ".", much as the library's word diff does.
// - `first_word_end` and `last_word_start` are for showing that a space came or went, so they take
//   all that's between two spaces. That's the whole of "Non-exclusive.".
import unicode

// Chinese and Japanese have no spaces, so all three end a word at each of their characters.
fn is_wide(char: Char) -> Bool { unicode.char_width(char) == 2 }

// Returns the text's words in lower case, with one space between each two.
pub fn wording_of(text: Str) -> Text {
  var wording = "", is_in_word = false
  for char in unicode.nfc(text).chars {
    if is_mark(char) and not wording.is_empty() {
      wording.push_char(char)

      // These have no spaces either, and a mark is the nearest thing to the end of a word.
      if unicode.script(char) is :thai | :lao | :khmer | :myanmar { is_in_word = false }
      continue
    }

    if not unicode.is_letter(char) and not unicode.is_digit(char) {
      is_in_word = false
      continue
    }

    stands_alone = is_wide(char)
    if (stands_alone or not is_in_word) and not wording.is_empty() { wording.push(' ') }
    wording.push_char(unicode.lower_char(char))
    is_in_word = not stands_alone
  }

  wording
}

// An accent or a vowel sign, which belongs to the letter before it.
fn is_mark(char: Char) -> Bool {
  char >= '\u{300}'
    and unicode.category(char) is :nonspacing_mark | :spacing_mark
    and not unicode.is_default_ignorable(char)
}

// Gives the bytes of each word. A punctuation mark is a word too.
pub fn each_word(text: Str, visit: fn(Size, Size)) {
  var start: Size = 0, at: Size = 0
  for grapheme in unicode.graphemes(text) {
    end = at + grapheme.size
    if not is_word_char(grapheme.chars.first() else panic("a grapheme is never empty")) {
      if start < at { visit(start, at) }
      if grapheme != " " { visit(at, end) }
      start = end
    }

    at = end
  }

  if start < at { visit(start, at) }
}

fn is_word_char(char: Char) -> Bool {
  (unicode.is_letter(char) or unicode.is_digit(char) or char == '_') and not is_wide(char)
}

pub fn first_word_end(text: Str) -> Size {
  for (at, char) in unicode.char_indices(text) {
    if char == ' ' { return at }
    if is_wide(char) { return at + char.utf8_size() }
  }

  text.size
}

pub fn last_word_start(text: Str) -> Size {
  var start: Size = 0
  for (at, char) in unicode.char_indices(text) {
    if char == ' ' { start = at + 1 }
    if is_wide(char) { start = at }
  }

  start
}
