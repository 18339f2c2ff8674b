type Near = Int where -12 <= it <= 12

fn set_of(frames: [Near]) -> FrameSet { FrameSet.of(frames.map(frame => Frame(frame))) }

// Expands printed ranges a character at a time, with no help from the code that's tested.
fn expand(text: Str) -> List<Int> {
  var frames = List<Int>(), number = "", from: Int? = none
  if text.is_empty() { return frames }
  for char in "{text},".chars {
    if char == ',' {
      to = replace(edit number, "").to_int() else panic("not a number")
      for frame in (from.take() else to)..=to { frames.push(frame) }
    } else if char == '-' and not number.is_empty() {
      from = replace(edit number, "").to_int()
    } else {
      number.push_char(char)
    }
  }

  frames
}

fn near_frames(keep: fn(Near) -> Bool) -> List<Int> {
  List.filled_by(25, i => i - 12).filter(frame => keep(frame))
}

test "neighbors are joined, whatever their order" {
  expect set_of([12, 1, 2, 3, 3, 4, 7, 10, 11]).text() == "1-4,7,10-12"
  expect set_of([-5, -4, -3, -1, 0, 1]).text() == "-5--3,-1-1"
  expect set_of([]).text() == ""
}

test "a printed set expands to its frames" (frames: List<Near>) {
  expected = near_frames(frame => frames.has(frame))
  expect expand(set_of(frames).text()) == expected
  expect set_of(frames).count() == expected.size
}

test "sets combine as lists of frames do" (a: List<Near>, b: List<Near>) {
  expect expand(set_of(a).without(set_of(b)).text()) == near_frames(n => a.has(n) and not b.has(n))
  expect expand(set_of(a).shared_with(set_of(b)).text()) == near_frames(n => a.has(n) and b.has(n))
}

test "a set overlaps a span that holds one of its frames" (frames: List<Near>, a: Near, b: Near) {
  span = Span { first: min(a, b), last: max(a, b) }
  expect set_of(frames).overlaps(span) == frames.any(frame => min(a, b) <= frame <= max(a, b))
}

test "the widest span is as cheap as any" {
  whole = Span { first: -999_999_999_999_999_999, last: 999_999_999_999_999_999 }
  gaps = set_of([0]).gaps_in(whole)
  expect gaps.text() == "-999999999999999999--1,1-999999999999999999"
  expect gaps.count() == whole.count() - 1
}

test "a span reads back" (span: Span) { expect Span.read(span.text()) == span }

test "other text isn't a span" {
  expect Span.read(each("", "-", "5-", "9-1", "1-2-3", "a-b", "1,2", "1-1000000000000000000"))
    is none
}
