type Near = Int where -12 <= it <= 12

fn set_of(frames: [Near]) -> FrameSet { FrameSet.of(frames.map(frame => Frame(frame))) }

// Expands printed ranges a character at a time, with no help from the code that's tested.
fn expand(text: Str) -> List<Int> {
  var frames = List<Int>(), number = "", numbers = List<Int>()
  if text.is_empty() { return frames }
  for char in "{text},".chars {
    if char is ',' | 'x' or (char == '-' and not number.is_empty()) {
      numbers.push(replace(edit number, "").to_int() else panic("not a number"))
    } else {
      number.push_char(char)
    }

    if char == ',' {
      (from, to, step) = (numbers[0], numbers.get(1) else numbers[0], numbers.get(2) else 1)
      frames += List.filled_by((to - from) / step + 1, n => from + n * step)
      numbers.clear()
    }
  }

  frames
}

fn near_frames(keep: fn(Near) -> Bool) -> List<Int> {
  List.filled_by(25, i => i - 12).filter(frame => keep(frame))
}

test "neighbors are joined, whatever their order" {
  expect set_of([12, 1, 2, 3, 3, 4, 7, 10, 11]).text() == "1-4,7,10-12"
  expect set_of([-5, -4, -3, -1, 0, 1]).text() == "-5--3,-1-1"
  expect set_of([]).text() == ""
}

test "a printed set expands to its frames" (frames: List<Near>) {
  expected = near_frames(frame => frames.has(frame))
  expect expand(set_of(frames).text()) == expected
  expect expand(set_of(frames).text(with_steps: true)) == expected
  expect set_of(frames).count() == expected.size
}

fn stepped(frames: [Frame]) -> Text { FrameSet.of(frames).text(with_steps: true) }

test "three or more lone frames that are equally spaced print with a step, if that's asked for" {
  expect set_of([1, 3, 5]).text() == "1,3,5"
  expect stepped([1, 3, 5]) == "1-5x2"
  expect stepped([1, 3]) == "1,3"
  expect stepped([1, 3, 5, 6]) == "1,3,5-6"
  expect stepped([0, 1, 3, 5, 7]) == "0-1,3-7x2"
  expect stepped([1, 4, 5, 11, 21]) == "1,4-5,11,21"
  expect stepped([-9, -5, -1, 3, 4]) == "-9--1x4,3-4"
  expect stepped([-999_999_999_999_999_999, 0, 999_999_999_999_999_999])
    == "-999999999999999999-999999999999999999x999999999999999999"
}

test "runs are found upward, each as long as possible" {
  expect stepped([1, 3, 5, 8, 11, 14]) == "1-5x2,8-14x3"
  expect stepped([1, 3, 5, 8, 11]) == "1-5x2,8,11"
  expect stepped([1, 3, 6, 9]) == "1,3-9x3"
  expect stepped([3, 5, 7, 13, 17, 19, 21]) == "3-7x2,13,17-21x2"
}

test "sets combine as lists of frames do" (a: List<Near>, b: List<Near>) {
  expect expand(set_of(a).without(set_of(b)).text()) == near_frames(n => a.has(n) and not b.has(n))
  expect expand(set_of(a).shared_with(set_of(b)).text()) == near_frames(n => a.has(n) and b.has(n))
}

test "a set overlaps a span that holds one of its frames" (frames: List<Near>, a: Near, b: Near) {
  span = Span { first: min(a, b), last: max(a, b) }
  expect set_of(frames).overlaps(span) == frames.any(frame => min(a, b) <= frame <= max(a, b))
}

test "the widest span is as cheap as any" {
  whole = Span { first: -999_999_999_999_999_999, last: 999_999_999_999_999_999 }
  gaps = set_of([0]).gaps_in(whole)
  expect gaps.text() == "-999999999999999999--1,1-999999999999999999"
  expect gaps.count() == whole.count() - 1
}

test "a span reads back" (span: Span) { expect Span.read(span.text()) == span }

test "other text isn't a span" {
  expect Span.read(each("", "-", "5-", "9-1", "1-2-3", "a-b", "1,2", "1-1000000000000000000"))
    is none
}
