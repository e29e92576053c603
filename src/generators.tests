// Makes texts, and revisions of them, from a test's generated parameters.
import random
import ./samples { numbered }

// An edit that leaves a line's words as they were.
pub type Retouch = shout | indent | double_a_space | pad | exclaim

fn Retouch.applied_to(self, line: Str) -> Text {
  match self {
    :shout => line.upper_ascii()
    :indent => "\t{line}"
    :double_a_space => if line.cut(' ') is (first, some(rest)) { "{first}  {rest}" } else { line }
    :pad => "{line} "
    :exclaim => "{line}!"
  }
}

// One step in making a pair of drafts. Each number is taken modulo what it chooses from.
pub type Revision =
  | insert(at: u8, line: u8)
  | remove(at: u8)
  | reword(at: u8)
  | retouch(at: u8, how: Retouch)
  | move(from: u8, count: u8, to: u8)

// Returns a text of blank, common, repeated, numbered and unique lines, and the same text after
// `revisions`.
pub fn drafts_from(choices: [u8], revisions: [Revision]) -> (List<Text>, List<Text>) {
  original = List.filled_by(choices.size, at => sample_line(choices[at], at))
  var revised = copy original
  for revision in revisions {
    size = revised.size
    match revision {
      :insert(at, line) => revised.insert(at % (size + 1), sample_line(line, at))
      _ if size == 0 => {}
      :remove(at) => _ = revised.remove(at % size)
      :reword(at) => revised[at % size].add(" too")
      :retouch(at, how) => revised[at % size] = how.applied_to(revised[at % size])
      :move(from, count, to) => {
        start = from % size
        end = min(start + 1 + count % 6, size)
        rest = revised[..start] + revised[end..]
        place = to % (rest.size + 1)
        revised = rest[..place] + revised[start..end] + rest[place..]
      }
    }
  }

  (original, revised)
}

fn sample_line(choice: u8, id: Int) -> Text {
  match (choice + id) % 8 {
    0 => ""
    1 => "Agreed."
    2 => "  * * *"
    3 => "See part {id % 3}"
    4 => "第{id}条 春眠不觉晓 cafe\u{301} 👩\u{200d}🔬"
    5 => "an_unbroken_word_that_is_wider_than_a_narrow_pane_{id}"
    6 => "{id}.1 {numbered("c{id}x", 1 + choice % 9).join(" ")}"
    else => numbered("w{id}x", 1 + choice % 9).join(" ")
  }
}

// The line has a word, and neither file has it four times. This only knows the sample lines' cases.
pub fn is_rare_sample(line: Str, left: [Text], right: [Text]) -> Bool {
  letters = bare(line)
  not letters.is_empty()
    and left.count(other => bare(other) == letters) < 4
    and right.count(other => bare(other) == letters) < 4
}

fn bare(line: Str) -> List<u8> {
  line.lower_ascii().bytes.filter(byte => byte.is_letter() or byte.is_digit())
}

// Makes a paragraph of each line, and fills it at random. Some get short lines, and some long ones.
pub fn as_paragraphs(lines: [Text], seed: u64) -> List<Text> {
  var rng = random.new(seed), file = List<Text>()
  for at, line in lines {
    if at > 0 {
      file.push(if rng.below(8) == 0 { "  " } else { "" })
    }

    words_to_a_line = [1, 2, 5, 1000][rng.below(4)]
    var text = ""
    for word in line.words() {
      if not text.is_empty() and rng.below(words_to_a_line) == 0 {
        file.push(if rng.below(4) == 0 { "{text} " } else { text })
        text = ""
      }

      usual = if text.is_empty() { "" } else { " " }
      text.add("{[usual, usual, usual, "  ", "\t"][rng.below(5)]}{word}")
    }

    file.push(text)
  }

  file
}

// One of ten bits of text, which each test chooses to be awkward for it.
pub type Scrap = Size where it < 10

pub fn joined(scraps: [Scrap], texts: [Str; 10]) -> Text {
  scraps.map(scrap => texts[scrap]).join("")
}

pub type SectionCount = Size where 2 <= it <= 12
pub type Numbering = plain | dotted | worded | deep
pub type Titling = short | nearly_identical | growing

// How each clause of a contract begins.
pub data Outline {
  numbering: Numbering,
  titling: Titling,
  is_underlined: Bool,
  has_subheading: Bool,
}

// Returns the lines of the clause `id`, which has this number and this text.
pub fn Outline.clause(self, id: Int, number: Int, text: [Text]) -> List<Text> {
  label = ["#.", "4.#", "Clause #.", "Article 7.2.1.#"][Int(@numbering)].replace("#", "{number}")
  title = match @titling {
    :short => title_of(id)
    :nearly_identical => "Duties of the tenant as to the {title_of(id)} and its upkeep"
    :growing => List.filled_by(id + 1, at => title_of(at)).join(" ")
  }

  var lines: List<Text> = ["{label} {title}"]
  if @is_underlined { lines.push("-----") }
  if @has_subheading { lines.push("{number}.1 General") }
  lines + text
}

pub fn title_of(id: Int) -> Text { "Topic{"abcdefghijkl"[id..id + 1]}" }
