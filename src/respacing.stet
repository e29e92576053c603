// A paragraph's filling isn't highlighted alone, and a line break can't be. So where words were
// joined or split, this has the words themselves picked out.
import diff { Segment }
import ./words { first_word_end, last_word_start }

// Takes the word diff of two paragraphs without their filling. Wherever only one has a space, the
// words on both sides of it become removed and added.
pub fn with_respaced_words(segments: [Segment]) -> List<Segment> {
  var widened = List<Segment>()
  runs = segments.chunks_by(segment => segment.kind is :same)
  for at, run in runs {
    // Unchanged text comes as one segment.
    [Segment { kind: :same, text }] = run else {
      widened.extend(run)
      continue
    }

    follows_one = at > 0 and is_respacing(runs[at - 1])
    precedes_one = at + 1 < runs.size and is_respacing(runs[at + 1])
    start = if follows_one { first_word_end(text) } else { 0 }
    end = if precedes_one { max(last_word_start(text), start) } else { text.size }
    widened.extend(replaced(text[..start]))
    widened.push(Segment { kind: :same, text: text[start..end] })
    widened.extend(replaced(text[end..]))
  }

  widened
}

// One version has just a space here, and the other has none.
fn is_respacing(change: [Segment]) -> Bool {
  change.any(segment => segment.text == " ") and change.sum(segment => segment.text.count(" ")) == 1
}

fn replaced(text: Str) -> [Segment; 2] {
  [Segment { kind: :removed, text }, Segment { kind: :added, text }]
}
