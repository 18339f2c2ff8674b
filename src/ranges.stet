// Sets of frame numbers, held as ranges, so that a stray frame 99999999 costs nothing.
part proofs/ranges

// Eighteen digits leave room to subtract one frame from another.
pub type Frame = Int where -999_999_999_999_999_999 <= it <= 999_999_999_999_999_999

// Both ends are included.
pub data Span { first: Frame, last: Frame } where first <= last

pub fn Span.has(self, frame: Int) -> Bool { @first <= frame <= @last }

pub fn Span.count(self) -> Int { @last - @first + 1 }

pub spec fn printed_span(span: Span) -> [u8] {
  if span.first == span.last { return signed_decimal(span.first) }
  signed_decimal(span.first) + ['-'] + signed_decimal(span.last)
}

pub Span is Shown, FromText {
  misfit = "must be a range of frames, such as 1001-1100"

  fn text(self) -> Text {
    claim result == printed_span(self)
    claim every frame: Int { expands_to(result, frame) == @has(frame) } by {
      printed_span_expands(self, 1, frame)
    }

    if @first == @last { "{@first}" } else { "{@first}-{@last}" }
  }

  // Reads what `text` writes, such as "7", "1-100" or "-5--1".
  fn read(text: Str) -> Span? {
    (first, last) = try read_ends(text)
    if first <= last { Span { first, last } } else { none }
  }
}

pub fn read_frame(text: [u8]) -> Frame? { Frame.of(try text.to_int()) }

fn read_ends(text: [u8]) -> (Frame, Frame)? {
  (from, to) = cut_range(text)
  (try read_frame(from), try read_frame(to))
}

// A dash at the very start is a minus sign.
fn cut_range(text: [u8]) -> ([u8], [u8]) {
  for at in 1..text.size {
    if text[at] == '-' { return (text[..at], text[at + 1..]) }
  }

  (text, text)
}

pub spec fn covers(spans: [Span], frame: Int) -> Bool {
  any span in spans { span.first <= frame <= span.last }
}

// The spans are in order, and no two could be joined.
pub spec fn is_compact(spans: [Span]) -> Bool {
  every i in 0..spans.size {
    every j in i + 1..spans.size { spans[i].last + 1 < spans[j].first }
  }
}

pub type FrameSet { pub readonly spans: List<Span> }
  claim is_compact(@spans)

pub fn FrameSet.of_span(span: Span) -> FrameSet {
  claim every frame: Int { result.has(frame) == span.has(frame) }

  FrameSet { spans: [span] }
}

// The frames may come in any order, and more than once.
pub fn FrameSet.of(frames: [Frame]) -> FrameSet {
  claim every frame: Int {
    result.has(frame) == any given in frames { given == frame }
  }

  FrameSet.of_spans(frames.map(frame => Span { first: frame, last: frame }))
}

// The spans may come in any order, and overlap.
pub fn FrameSet.of_spans(given: [Span]) -> FrameSet {
  claim every frame: Int { result.has(frame) == covers(given, frame) }

  var spans = List<Span>()
  sorted = given.sorted_by(span => span.first)
  for at, next in sorted {
    invariant every span in spans { at > 0 and span.first <= sorted[at - 1].first }
    invariant every frame: Int { covers(spans, frame) == covers(sorted[..at], frame) }

    if spans.last() is some(span) and next.first <= span.last + 1 {
      spans[spans.size - 1] = Span { first: span.first, last: max(span.last, next.last) }
    } else {
      spans.push(next)
    }
  }

  FrameSet { spans }
}

pub spec fn FrameSet.has(self, frame: Int) -> Bool { covers(@spans, frame) }

pub fn FrameSet.is_empty(self) -> Bool {
  claim result == every frame: Int { not @has(frame) }

  prove if @spans.size > 0 { @has(@spans[0].first) }
  @spans.is_empty()
}

pub fn FrameSet.count(self) -> Int {
  claim result >= 0
  claim (result == 0) == every frame: Int { not @has(frame) }

  prove if @spans.size > 0 { @has(@spans[0].first) }
  @spans.sum(span => span.count())
}

// Runs from the lowest frame to the highest.
pub fn FrameSet.extent(self) -> Span? {
  claim if result is some(extent) {
    @has(extent.first) and @has(extent.last) and every frame: Int {
      if @has(frame) { extent.first <= frame <= extent.last }
    }
  }

  Span { first: (try @spans.first()).first, last: (try @spans.last()).last }
}

pub fn FrameSet.overlaps(self, other: Span) -> Bool {
  claim result == any frame: Int { @has(frame) and other.has(frame) }

  at = @spans.partition_point(span => span.last < other.first)
  prove if at < @spans.size and @spans[at].first <= other.last {
    @has(max(@spans[at].first, other.first))
  }

  at < @spans.size and @spans[at].first <= other.last
}

pub fn FrameSet.without(self, other: FrameSet) -> FrameSet {
  claim every frame: Int { result.has(frame) == (@has(frame) and not other.has(frame)) }

  var kept = List<Span>()
  for at, span in @spans {
    invariant every done in kept { at > 0 and done.last <= @spans[at - 1].last }
    invariant every frame: Int {
      covers(kept, frame) == (covers(@spans[..at], frame) and not other.has(frame))
    }

    kept += other.gaps_in(span).spans
  }

  FrameSet { spans: kept }
}

pub fn FrameSet.shared_with(self, other: FrameSet) -> FrameSet {
  claim every frame: Int { result.has(frame) == (@has(frame) and other.has(frame)) }

  @without(@without(other))
}

// Returns the frames of `whole` that aren't in this set.
pub fn FrameSet.gaps_in(self, whole: Span) -> FrameSet {
  claim every frame: Int { result.has(frame) == (whole.has(frame) and not @has(frame)) }
  claim every gap in result.spans { whole.first <= gap.first and gap.last <= whole.last }

  var gaps = List<Span>(), next: Int = whole.first
  var at = @spans.partition_point(span => span.last < whole.first)
  while at < @spans.size and @spans[at].first <= whole.last {
    invariant at <= @spans.size and whole.first <= next and is_compact(gaps)
    invariant every i in 0..at { @spans[i].last < next }
    invariant every i in at..@spans.size { next <= @spans[i].last }
    invariant every gap in gaps {
      whole.first <= gap.first and gap.last <= whole.last and gap.last + 1 < next
    }

    invariant every frame: Int {
      covers(gaps, frame) == (whole.first <= frame < next and not @has(frame))
    }

    span = @spans[at]
    if next < span.first { gaps.push(Span { first: next, last: span.first - 1 }) }
    next = span.last + 1
    at += 1
  }

  if next <= whole.last { gaps.push(Span { first: next, last: whole.last }) }
  FrameSet { spans: gaps }
}

// Every `step`th frame of a span, starting with its first.
pub data Stride { span: Span, step: Int = 1 } where step >= 1

pub spec fn Stride.has(self, frame: Int) -> Bool {
  @span.first <= frame <= @span.last and (frame - @span.first) % @step == 0
}

pub fn Stride.count(self) -> Int { (@span.last - @span.first) / @step + 1 }

// With a step over 1, this has a span for each frame.
pub fn Stride.spans(self) -> List<Span> {
  claim every frame: Int { covers(result, frame) == @has(frame) }

  if @step == 1 { return [@span] }
  spans = List.filled_by(@count(), at => {
    frame = @span.first + at * @step
    Span { first: frame, last: frame }
  })

  prove every frame: Int {
    if @has(frame) {
      spans.get((frame - @span.first) / @step) is some(span) and span.first == frame
    }
  }

  spans
}

pub table BadRange | reason: Str {
  malformed        | "must be such as 1001-1100,1104 or 1001-1100x2 or hold 1001"
  backward         | "run backward"
  zero_step        | "have a step of 0"
}

// Reads what `text` writes, such as "7", "1-100" or "1-100x2".
pub fn Stride.read(text: Str) -> Stride {
  claim if succeeds {
    every frame: Int { result.has(frame) == range_names(text, frame) }
  }

  (range, digits) = text.cut('x')
  (first, last) = read_ends(range) else fail BadRange.malformed
  if first > last { fail BadRange.backward }
  span = Span { first, last }
  written = digits else return Stride { span }

  step = written.to_int() else fail BadRange.malformed
  if step == 0 { fail BadRange.zero_step }
  if step < 0 or read_frame(range) is not none { fail BadRange.malformed }
  Stride { span, step }
}

fn Stride.text(self) -> Text {
  claim not result.has(',') and (@step > 1 or not result.has('x'))
  claim every frame: Int { range_names(result, frame) == @has(frame) }

  if @step == 1 { @span.text() } else { "{@span.text()}x{@step}" }
}

// How a reader expands one printed range: it may end with an x and a step.
pub spec fn range_names(range: [u8], frame: Int) -> Bool {
  x = range.find('x') else return span_names(range, 1, frame)
  parsed_int(range[x + 1..]) is some(step) and span_names(range[..x], step, frame)
}

// Before any step, there's a number, or two with a dash between them.
spec fn span_names(span: [u8], step: Int, frame: Int) -> Bool {
  if span.size == 0 or step < 1 { return false }
  dash = span[1..].find('-') else return parsed_int(span) == frame
  parsed_int(span[..dash + 1]) is some(first)
    and parsed_int(span[dash + 2..]) is some(last)
    and first <= frame <= last
    and (frame - first) % step == 0
}

pub spec fn expands_to(text: [u8], frame: Int) -> Bool {
  any range in text.parts(',') { range_names(range, frame) }
}

// Writes the set as a render queue takes it, as in "1-4,7,10-12", or with steps "1-4,7-11x2". An
// empty set is an empty text.
pub fn FrameSet.text(self, with_steps: Bool = false) -> Text {
  claim every frame: Int { expands_to(result, frame) == @has(frame) }
  claim with_steps or not result.has('x')

  var text = "", at = 0
  while at < @spans.size {
    invariant at <= @spans.size and (at > 0 or text == "")
    invariant every frame: Int { expands_to(text, frame) == covers(@spans[..at], frame) }

    count = if with_steps { run_size(@spans[at..]) } else { 1 }
    if at > 0 { text.push(',') }
    text.add(stride_over(@spans[at..at + count]).text())
    at += count
  }

  text
}

// How many spans, from the first, print as one range. That's three or more lone frames that are
// equally spaced, or else just the first span.
fn run_size(spans: [Span]) -> Size {
  claim result == 1 or (3 <= result <= spans.size and is_run(spans[..result]))

  if spans.size < 3 { return 1 }
  step = spans[1].first - spans[0].first
  var size = 0
  while size < spans.size
      and spans[size].first == spans[size].last
      and (size == 0 or spans[size].first - spans[size - 1].first == step) {
    size += 1
  }

  if size >= 3 { size } else { 1 }
}

fn stride_over(run: [Span]) -> Stride {
  proved require run.size == 1 or is_run(run)
  claim every frame: Int { result.has(frame) == covers(run, frame) } by {
    if run.size > 1 { run_is_stepped(run, frame) }
  }

  claim run.size > 1 or result.step == 1

  if run.size == 1 { return Stride { span: run[0] } }
  Stride {
    span: Span { first: run[0].first, last: run[run.size - 1].last },
    step: run[1].first - run[0].first,
  }
}
