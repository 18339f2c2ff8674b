// 3 is missing, 4 is empty, 5 is small, 7 is old, and 9 is both small and old.
fn damaged() -> Sequence {
  files = [10, 9, 8, 7, 6, 5, 4, 2, 1].map(frame => FrameFile {
    frame,
    size: match frame {
      4 => 0
      5 | 9 => 10
      else => 100
    },
    modified: Moment.epoch() + if frame is 7 | 9 { 0s } else { 24h },
  })

  Sequence.new("#.exr", files)
}

test "each fault has its frames" {
  required = FrameSet.of_span(Span { first: 1, last: 12 })
  expect Fault.all.map(fault => damaged().frames_with(fault, required).text())
    == ["3,11-12", "4", "5,9", "7,9"]
  expect damaged().gaps(required).text() == "3-4,11-12"
  expect damaged().gaps_and_suspects(required).text() == "3-5,7,9,11-12"
  expect damaged().extent == Span { first: 1, last: 10 }
}

test "faults outside the required frames don't count" {
  required = each(FrameSet.of([1, 2]), FrameSet.of([2, 6, 8, 10]))
  expect damaged().frames_with(each(Fault.all), required).is_empty()
  expect damaged().gaps_and_suspects(required).is_empty()
}
