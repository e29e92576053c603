import ./document { Document }

fn likeness_of(left: Str, right: Str) -> Int {
  texts: List<Text> = [left, right]
  lines = Drafts.new(texts, []).left
  likeness(lines[0].phrases(), lines[1].phrases())
}

test "a light edit leaves a line alike, and shuffling its words doesn't" {
  line = "The tenant pays the rent on the first day"
  expect likeness_of(line, "the tenant pays the rent, on the first day.") == 100
  expect likeness_of(line, "The tenant pays the rent on the last day") == 84
  expect likeness_of("one two three four", "four three two one") == 44
  expect likeness_of(line, "Dogs are welcome") == 0
}

test "likeness is a percentage, and the same both ways round" (left: Text, right: Text) {
  expect 0 <= likeness_of(left, right) <= 100
  expect likeness_of(left, right) == likeness_of(right, left)
  expect likeness_of(left, left) == 100
}

test "no lines that are alike enough are ruled out by their sizes" (in_both: u8, extra: u8) {
  longer = List.filled_by(1 + Int(in_both) + extra, at => u64(at))
  shorter = longer[..1 + Int(in_both)]
  exact = likeness(shorter, longer)
  expect likeness_of_at_least(exact, shorter, longer) == exact
  expect likeness_of_at_least(exact + 1, shorter, longer) is none
}

test "a line isn't distinctive if it has no words, or is in either file four times" {
  few: List<Text> = ["", "\u{a0}", "---", "Agreed.", "Thrice", "Thrice", "Thrice"]
  many: List<Text> = ["Agreed.", " agreed", "AGREED!", "Agreed.", "Thrice", "Thrice", "Thrice"]
  expected: List<Bool> = [false, false, false, false, true, true, true]
  expect Drafts.new(few, many).left.map(line => line.is_distinctive()) == expected
  expect Drafts.new(many, few).right.map(line => line.is_distinctive()) == expected
}

// Says which paragraphs of the left text are distinctive.
fn distinctive_paragraphs(left: Str, right: Str) -> List<Bool> {
  files = [left, right].map(text => Units.new(Document.new("a", text), :paragraphs))
  paragraphs = Drafts.of_units(files[0], files[1]).left.filter(each => not each.is_blank())
  paragraphs.map(each => each.is_distinctive())
}

test "a paragraph isn't distinctive if either file has it four times, however it's filled" {
  thrice = "a b\nc d\n\na\nb c d\n\nA b c\nd.\n\n"
  expect distinctive_paragraphs("a b c d", thrice) == [true]
  expect distinctive_paragraphs("a b c d", "{thrice}a\nb c\nd") == [false]
}

test "nor is one whose lines are all very common or wordless" {
  form = "Signed:\n-----\nDate:\n"
  expect distinctive_paragraphs(form, form.repeat(3)) == [true]
  expect distinctive_paragraphs("{form}\nWitness\n{form}", form.repeat(4)) == [false, true]
}

fn letters_in(text: Str) -> List<u8> { letters_of(wording_of(text)) }

test "a line's letters are the same wherever a space or a punctuation mark is put" (
  before: Text,
  after: Text,
) {
  for mark in [" ", "\t", "\u{a0}", "\u{3000}", ".", "-", "'", "’", "/", "_", "¿", "。"] {
    expect letters_in("{before}{mark}{after}") == letters_in("{before}{after}")
  }
}

test "every letter that has another case is the same in that case" {
  for code in unicode.case_pairs() {
    char = Char.of(u32(code)) else panic("it isn't a character")
    if not unicode.is_letter(char) { continue }
    for other in [unicode.lower_char(char), unicode.upper_char(char), unicode.title_char(char)] {
      expect letters_in("{other}") == letters_in("{char}")
    }
  }
}

test "lines with other letters or digits aren't copies" {
  lines: List<Text> = ["Page 1", "Page 2", "Page 12", "Page 21", "Pages", "Pagé", "第1页", "第1章"]
  expect Drafts.new(lines, lines).left.all(line => line.copies == 1)
}

test "every letter that has parts is one word with the same letters, however it's typed" {
  for code in 0..0x3100 {
    char = Char.of(u32(code)) else panic("it isn't a character")
    if not unicode.is_letter(char) { continue }
    (whole, in_parts) = ("a{char}b", unicode.nfd("a{char}b"))
    if whole == in_parts { continue }
    expect letters_in(in_parts) == letters_in(whole)
    expect wording_of(in_parts) == wording_of(whole)
  }
}

test "every vowel sign from Hebrew to Khmer makes a word a different one" {
  for code in 0x590..0x1800 {
    char = Char.of(u32(code)) else panic("it isn't a character")
    if unicode.category(char).label is not "Mn" | "Mc" { continue }
    if unicode.is_default_ignorable(char) { continue }
    expect letters_in("द{char}न") != letters_in("दन")
  }
}
