fn moving(frames: [ranges.Frame]) -> Need { Need { frames: Frozen.of(FrameSet.of(frames)) } }

fn held(frame: ranges.Frame) -> Need { Need { ..moving([frame]), is_hold: true } }

fn both(a: Need, b: Need) -> Requirement { Requirement.of(Map.of_pairs([("a", a), ("b", b)])) }

test "a shot's frames are all that its layers need" {
  required = both(moving([4, 5, 9]), moving([1, 5, 6]))
  expect required.frames.text() == "1,4-6,9" and required.extent == Span { first: 1, last: 9 }
}

test "held frames count only if every layer is a hold" {
  expect both(held(1), moving([5, 6])).frames.text() == "5-6"
  expect both(held(7), held(1)).frames.text() == "1,7"
}
