// A paragraph's filling isn't highlighted alone, and a line break can't be. So where words were
// joined or split, this has the words themselves picked out.
import diff { Segment }
import unicode

// Takes the word diff of two paragraphs without their filling. Wherever only one has a space, the
// words on both sides of it become removed and added.
pub fn with_respaced_words(segments: [Segment]) -> List<Segment> {
  var widened = List<Segment>()
  runs = segments.chunks_by(segment => segment.kind is :same)
  for at, run in runs {
    // Unchanged text comes as one segment.
    [Segment { kind: :same, text }] = run else {
      widened.extend(run)
      continue
    }

    follows_one = at > 0 and is_respacing(runs[at - 1])
    precedes_one = at + 1 < runs.size and is_respacing(runs[at + 1])
    start = if follows_one { first_word_end(text) } else { 0 }
    end = if precedes_one { max(last_word_start(text), start) } else { text.size }
    widened.extend(replaced(text[..start]))
    widened.push(Segment { kind: :same, text: text[start..end] })
    widened.extend(replaced(text[end..]))
  }

  widened
}

// One version has just a space here, and the other has none.
fn is_respacing(change: [Segment]) -> Bool {
  change.any(segment => segment.text == " ") and change.sum(segment => segment.text.count(" ")) == 1
}

fn replaced(text: Str) -> [Segment; 2] {
  [Segment { kind: :removed, text }, Segment { kind: :added, text }]
}

// Chinese and Japanese have no spaces, so here and below, a word also stops at a wide character.
fn first_word_end(text: Str) -> Size {
  for (at, char) in unicode.char_indices(text) {
    if char == ' ' { return at }
    if unicode.char_width(char) == 2 { return at + char.utf8_size() }
  }

  text.size
}

fn last_word_start(text: Str) -> Size {
  var start: Size = 0
  for (at, char) in unicode.char_indices(text) {
    if char == ' ' { start = at + 1 }
    if unicode.char_width(char) == 2 { start = at }
  }

  start
}
