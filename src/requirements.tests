fn moving(frames: [ranges.Frame]) -> Need { Need { frames: Frozen.of(FrameSet.of(frames)) } }

fn held(frame: ranges.Frame) -> Need { Need { ..moving([frame]), is_hold: true } }

fn both(a: Need, b: Need) -> Requirement { Requirement.of(Map.of_pairs([("a", a), ("b", b)])) }

test "a shot's frames are all that its layers need" {
  required = both(moving([4, 5, 9]), moving([1, 5, 6]))
  expect required.frames.text() == "1,4-6,9" and required.extent == Span { first: 1, last: 9 }
}

test "held frames count only if every layer is a hold" {
  expect both(held(1), moving([5, 6])).frames.text() == "5-6"
  expect both(held(7), held(1)).frames.text() == "1,7"
}

fn frames_in(text: Str) -> Text { Need.read(text).frames.text() }

test frames_in {
  "7"                       => "7"
  "1-6x2"                   => "1,3,5"
  "3-4,-9-3x4"              => "-9,-5,-1,3-4"
  "8, 1-5 ,2-3,6"           => "1-6,8"
  "1-5x1"                   => "1-5"
  "1-9x2,2-8x2"             => "1-9"
  "5-5x9223372036854775807" => "5"
  "1-999999999999"          => "1-999999999999"
  "hold  -0007"             => "-7"
}

test "only hold makes a hold" {
  expect Need.read("hold 1").is_hold and not Need.read("1").is_hold
}

type Near = Int where -12 <= it <= 12

test "printed frames read back" (first: Near, others: List<Near>, with_steps: Bool) {
  need = moving((others + [first]).map(frame => ranges.Frame(frame)))
  expect Need.read(need.frames.text(with_steps)) == need
}

test "bad frames are refused, with the reason" {
  expect Need.read("") fails :blank
  expect Need.read(each("5-1", "1,-1--5", "5-1x2")) fails :range(:backward)
  expect Need.read("1-10x0") fails :range(:zero_step)
}

test "other text isn't frames" {
  text = each(
    "a",
    "1,",
    ",1",
    "1 2",
    "1-",
    "1-2-3",
    "5x2",
    "1-5x",
    "1-5x-2",
    "1-5x2x2",
    "1.0",
    "1-1000000000000000000",
    "hold",
    "hold1",
    "hold 1-2",
    "hold 1,2",
    "1,hold 2",
  )
  expect Need.read(text) fails :range(:malformed)
}

test "a row has up to 100,000 stepped frames, beside any number of others" {
  expect Need.read("1-200000x2,300001-900000").frames.count() == 700_000
  text = each("1-200001x2", "1-100000x2,200000-300000x2", "1-100001x1", "1-999999999999999999x2")
  expect Need.read(text) fails :too_many
}
