// Picks out the words that differ between matched lines or paragraphs.
import diff { Segment }
import ./document { Side }
import ./pairs { Pair }
import ./respacing { with_respaced_words }
import ./units { Mode, Units }
import ./word_diff { compare_words }

// The bytes `start..end` of a unit's content.
data Span { start: Size, end: Size } where start < end

// The altered parts of a unit, and of the unit that it became.
type Edit { left: List<Span>, right: List<Span> }
  claim are_in_order(@left) and are_in_order(@right)

pub type Highlights { edits: Map<Pair, Edit> }

pub fn Highlights.new(left: Units, right: Units, pairs: [Pair]) -> Highlights {
  claim every pair in pairs { result.explains(pair, left, right) }

  var edits = Map<Pair, Edit>()
  for at, pair in pairs {
    invariant every done in pairs[..at] { edits.has(done) }
    invariant every done, found in edits { found.is_for(done, left, right) }

    if edits.has(pair) { continue }
    (before, after) = (left.texts()[pair.left][..], right.texts()[pair.right][..])
    var segments = compare_words(before, after)
    if left.mode is :paragraphs { segments = with_respaced_words(segments) }
    found = Edit.new(left.content(pair.left), right.content(pair.right), segments, left.mode)
    if found.is_empty() and before != after { panic("an edit has nothing that can be seen") }
    edits[pair] = found
  }

  Highlights { edits }
}

// The word diff isn't proved, so what its segments call the same is compared here.
fn Edit.new(before: [u8], after: [u8], segments: [Segment], mode: Mode) -> Edit {
  claim result.explains(before, after)

  var left = List<Span>(), right = List<Span>(), left_at: Size = 0, right_at: Size = 0
  for segment in segments {
    invariant are_in_order(left) and every span in left { span.end <= left_at }
    invariant are_in_order(right) and every span in right { span.end <= right_at }
    invariant unmarked(before, left, left_at) == unmarked(after, right, right_at)

    size = mode.content_size(segment.text.bytes)
    if size == 0 { continue }
    match segment.kind {
      :removed => {
        span = Span { start: left_at, end: left_at + size }
        proof marking_adds_nothing(before, left, span, span.end)
        left.push(span)
        left_at += size
      }
      :added => {
        span = Span { start: right_at, end: right_at + size }
        proof marking_adds_nothing(after, right, span, span.end)
        right.push(span)
        right_at += size
      }
      :same | :collapsed => {
        if before[left_at..left_at + size] != after[right_at..right_at + size] {
          panic("altered text wasn't picked out")
        }

        proof passing_unmarked_text(before, left, left_at, left_at + size)
        proof passing_unmarked_text(after, right, right_at, right_at + size)
        left_at += size
        right_at += size
      }
    }
  }

  if left_at != before.size or right_at != after.size { panic("a line's end wasn't compared") }
  Edit { left, right }
}

fn Edit.is_empty(self) -> Bool { @left.is_empty() and @right.is_empty() }

fn Edit.spans(self, side: Side) -> [Span] {
  match side {
    :left => @left
    :right => @right
  }
}

// Returns true if any of the bytes `start..end` was altered, in the pair's unit on this side.
pub fn Highlights.is_altered(self, pair: Pair, side: Side, start: Size, end: Size) -> Bool {
  claim result == any at in start..end { @marks(pair, side, at) }

  spans = (@edits.get(pair) else return false).spans(side)
  next = spans.get(spans.partition_point(span => span.end <= start)) else return false
  prove @marks(pair, side, max(start, next.start))
  max(start, next.start) < end
}

// Takes a byte of the pair's unit on this side, and returns the same byte in the other unit. For an
// altered one, it returns the start of what replaced it, or else where it would be.
pub fn Highlights.counterpart(self, pair: Pair, side: Side, at: Size) -> Size {
  claim @corresponds(pair, side, at, result)

  found = @edits.get(pair) else panic("an edited line has no highlights")
  kept = count_kept(found.spans(side), at)
  is_altered = @is_altered(pair, side, at, at + 1)
  find_kept(found.spans(side.other()), kept, skips_spans: not is_altered)
}

// Returns the place that has `kept` bytes before it that are in none of the spans. If spans begin
// there, `skips_spans` says whether to return their end instead.
fn find_kept(spans: [Span], kept: Size, skips_spans: Bool) -> Size {
  proved require are_in_order(spans)
  claim kept_before(spans, result) == kept
  claim not covers(spans, if skips_spans { result } else { result - 1 })

  var place = kept
  spec var done = 0
  for nth, span in spans {
    invariant 0 <= done <= place and kept_before(spans, done) + place - done == kept
    invariant every at, each in spans {
      if at < nth { each.end <= done } else { done <= each.start }
    }

    if span.start > place or (span.start == place and not skips_spans) { break }
    proof counting_a_stretch(spans, done, span.start)
    place += span.end - span.start
    spec done = span.end
  }

  place
}

// Counts the bytes before `end` that are in none of the spans.
fn count_kept(spans: [Span], end: Size) -> Size {
  proved require are_in_order(spans)
  claim result == kept_before(spans, end)

  var kept: Size = 0, done: Size = 0
  for nth, span in spans {
    invariant done <= end and kept == kept_before(spans, done)
    invariant done == end or every at, each in spans {
      if at < nth { each.end <= done } else { done <= each.start }
    }

    if span.start >= end { break }
    proof counting_a_stretch(spans, done, span.start)
    kept += span.start - done
    done = min(span.end, end)
  }

  kept + (end - done)
}

// The two bytes have as much unaltered text before them. If the first is unaltered, so is the
// second, and otherwise the second comes straight after that text.
pub spec fn Highlights.corresponds(self, pair: Pair, side: Side, at: Int, there: Int) -> Bool {
  @edits.get(pair) is some(found)
    and kept_before(found.spans(side), at) == kept_before(found.spans(side.other()), there)
    and not @marks(pair, side.other(), if @marks(pair, side, at) { there - 1 } else { there })
}

spec fn kept_before(spans: [Span], end: Int) -> Int {
  if end <= 0 { return 0 }
  kept_before(spans, end - 1) + if covers(spans, end - 1) { 0 } else { 1 }
}

// This byte of the pair's unit is highlighted.
pub spec fn Highlights.marks(self, pair: Pair, side: Side, at: Int) -> Bool {
  @edits.get(pair) is some(found) and covers(found.spans(side), at)
}

// With their highlighted bytes taken out, the two units have the same content. If they differ, even
// just in where their words end, some of it is highlighted.
pub spec fn Highlights.explains(self, pair: Pair, left: Units, right: Units) -> Bool {
  @edits.get(pair) is some(found) and found.is_for(pair, left, right)
}

spec fn Edit.is_for(self, pair: Pair, left: Units, right: Units) -> Bool {
  pair.left < left.size()
    and pair.right < right.size()
    and @explains(left.content_of(pair.left), right.content_of(pair.right))
    and (left.texts()[pair.left] == right.texts()[pair.right] or not @is_empty())
}

spec fn Edit.explains(self, before: [u8], after: [u8]) -> Bool {
  unmarked(before, @left, before.size) == unmarked(after, @right, after.size)
    and (every span in @left { span.end <= before.size })
    and (every span in @right { span.end <= after.size })
}

// The bytes of `text[..end]` that are in none of the spans.
spec fn unmarked(text: [u8], spans: [Span], end: Int) -> [u8] {
  if end <= 0 { return [] }
  last = if end > text.size or covers(spans, end - 1) { [] } else { [text[end - 1]] }
  unmarked(text, spans, end - 1) + last
}

spec fn covers(spans: [Span], at: Int) -> Bool {
  any span in spans { span.start <= at < span.end }
}

spec fn are_in_order(spans: [Span]) -> Bool {
  every at, span in spans {
    every earlier in 0..at { spans[earlier].end <= span.start }
  }
}

pub proof fn an_edit_has_a_highlight(found: Highlights, pair: Pair, left: Units, right: Units) {
  require found.explains(pair, left, right)
  require left.texts()[pair.left] != right.texts()[pair.right]
  claim (any at in 0..left.content_of(pair.left).size { found.marks(pair, :left, at) })
    or (any at in 0..right.content_of(pair.right).size { found.marks(pair, :right, at) })

  spans = found.edits[pair]
  if spans.left.first() is some(span) { prove found.marks(pair, :left, span.start) }
  if spans.right.first() is some(span) { prove found.marks(pair, :right, span.start) }
}

proof fn marking_adds_nothing(text: [u8], spans: [Span], span: Span, end: Int) {
  require 0 <= end <= span.end
  claim unmarked(text, spans + [span], end) == unmarked(text, spans, min(end, span.start))

  if end > 0 { marking_adds_nothing(text, spans, span, end - 1) }
}

proof fn passing_unmarked_text(text: [u8], spans: [Span], start: Int, end: Int) {
  require 0 <= start <= end <= text.size
  require every at in start..end { not covers(spans, at) }
  claim unmarked(text, spans, end) == unmarked(text, spans, start) + text[start..end]

  if end > start { passing_unmarked_text(text, spans, start, end - 1) }
}

proof fn counting_a_stretch(spans: [Span], start: Int, end: Int) {
  require 0 <= start <= end
  claim if every at in start..end { covers(spans, at) } {
    kept_before(spans, end) == kept_before(spans, start)
  }

  claim if every at in start..end { not covers(spans, at) } {
    kept_before(spans, end) == kept_before(spans, start) + end - start
  }

  if end > start { counting_a_stretch(spans, start, end - 1) }
}
