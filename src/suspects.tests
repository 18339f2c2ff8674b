import ./ranges { FrameSet }

// Each looks at the frames 0 to 99.
fn small(size: fn(Int) -> Int) -> Text {
  files =
    List.filled_by(100, frame => FrameFile { frame, size: size(frame), modified: Moment.epoch() })
  FrameSet.of(small_frames(files)).text()
}

fn stale(time: fn(Int) -> Duration) -> Text {
  files = List.filled_by(100, frame => FrameFile {
    frame,
    size: 1,
    modified: Moment.epoch() + time(frame),
  })

  FrameSet.of(old_frames(files)).text()
}

test "a file under half the size of its neighbors is small" {
  expect small(n => if n is 0 | 40..=45 | 99 { 499 } else { 1000 }) == "0,40-45,99"
  expect small(n => if n == 40 { 500 } else { 1000 }) == ""
}

test "a long stretch of tiny files is small" {
  expect small(n => if 30 <= n < 70 { 99 } else { 1000 }) == "30-69"
}

test "steady growth, a cut and one huge file make nothing small" {
  expect small(n => 1000 + 50 * n) == ""
  expect small(n => if n < 40 { 300 } else { 1000 }) == ""
  expect small(n => if n == 40 { Int.max_value() } else { 1000 }) == ""
}

test "frames that tonight's render didn't overwrite are old" {
  expect stale(n => if n is 0 | 40..=69 | 99 { 1m * n } else { 24h + 1m * n }) == "0,40-69,99"
  expect stale(n => if n >= 20 { 1m * n } else { 24h + 1m * n }) == "20-99"
}

test "wherever an overwrite stopped after its second frame, just the rest is old" {
  (written, chunk) = (each(2..=100), each(1, 3, 100))

  // A farm's machines each begin a chunk at the same time.
  expect stale(n => 1m * (n % chunk) + if n < written { 24h } else { 0s })
    == FrameSet.of(List.filled_by(100 - written, n => Frame(written + n))).text()
}

test "a later repair doesn't hide an overwrite that stopped" {
  written = each(2..=97)
  expect stale(n => if n == 99 { 48h } else if n < written { 24h - 1m * n } else { 0s })
    == "{written}-98"
}

test "a frame over an hour older than both neighbors is old, even within one render" {
  expect stale(n => if n == 50 { 489m - 1h } else { 10m * n }) == "50"
  expect stale(n => if n == 50 { 490m - 1h } else { 10m * n }) == ""
}

test "ties, slow frames, a backward render and a farm's chunks make nothing old" {
  expect stale(_ => 0s) == ""
  expect stale(n => 2h * n) == ""
  expect stale(n => 10m * (100 - n)) == ""
  expect stale(n => 20m * (n % 10)) == ""
}

test "a few repairs, or a date far ahead, don't make the rest old" {
  expect stale(n => if n is 10..=14 | 90 { 24h } else { 1m * n }) == ""
  expect stale(n => if n == 50 { 24h * 365_000 } else { 1m * n }) == ""
}

expect small_frames([]).is_empty() and old_frames([]).is_empty()
