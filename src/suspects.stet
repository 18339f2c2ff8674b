// Picks out the files of a sequence that are there, but look wrong.
import ./ranges { Frame }

part proofs/suspects

pub data FrameFile {
  frame: Frame,
  size: Int,
  modified: Moment,
  // Its position in the scan's listing, by which claims follow it.
  listed_at: ProofOnly<Size> = proof_only(0),
}

// How many files on each side set the size that's usual for one.
const neighborhood = 12

// Machines of a farm finish out of order, so times this close don't mean anything.
const time_tolerance = 1h

// At least half of the 25 files around this one are over twice its size, or half of them all are
// over ten times its size.
pub spec fn is_small(files: [FrameFile], at: Int) -> Bool {
  opaque
  file = files.get(at) else return false
  is_half_over(files[max(at - 12, 0)..min(at + 13, files.size)], file.size * 2)
    or is_half_over(files, file.size * 10)
}

spec fn is_half_over(files: [FrameFile], size: Int) -> Bool {
  files.count(file => file.size > size) * 2 >= files.size
}

// Both its neighbors are over an hour newer, or a render began after it was written.
pub spec fn is_old(files: [FrameFile], at: Int) -> Bool {
  opaque
  file = files.get(at) else return false
  (files.get(at - 1) is some(before)
      and files.get(at + 1) is some(after)
      and before.modified > file.modified + 1h
      and after.modified > file.modified + 1h)
    or precedes_render(times_of(files), files[..min(2, files.size)], file.modified)
}

spec fn precedes_render(times: [Moment], lowest: [FrameFile], time: Moment) -> Bool {
  any start in 0..times.size {
    time < times[start] and any end in 0..=times.size { is_render(times, lowest, start, end) }
  }
}

// `times[start..end]` is a whole sitting, and wrote at least two of the files. Those are a fifth of
// them all, or include the `lowest` frames.
spec fn is_render(times: [Moment], lowest: [FrameFile], start: Int, end: Int) -> Bool {
  0 <= start
    and start + 2 <= end <= times.size
    and is_pause(times, start)
    and is_pause(times, end)
    and every at in start + 1..end { not is_pause(times, at) }
    and ((end - start) * 5 >= times.size
      or every file in lowest { times[start] <= file.modified <= times[end - 1] })
}

spec fn is_pause(times: [Moment], at: Int) -> Bool {
  at <= 0 or at >= times.size or times[at] - times[at - 1] > 1h
}

// In both of these, `files` are the nonempty ones, in the order of their frames.
pub fn small_frames(files: [FrameFile]) -> List<Frame> {
  claim every frame: Frame {
    result.has(frame) == any at, file in files { file.frame == frame and is_small(files, at) }
  }

  var small = List<Frame>()
  if files.is_empty() { return small }

  // A long stretch of black frames is its own neighborhood, so only the whole layer shows it up.
  overall = median_size(files)
  for at, file in files {
    invariant every frame: Frame {
      small.has(frame) == any i in 0..at { files[i].frame == frame and is_small(files, i) }
    }

    nearby = median_size(files[max(at - neighborhood, 0)..min(at + neighborhood + 1, files.size)])
    if i128(file.size) * 2 < nearby or i128(file.size) * 10 < overall { small.push(file.frame) }
  }

  small
}

pub fn old_frames(files: [FrameFile]) -> List<Frame> {
  claim every frame: Frame {
    result.has(frame) == any at, file in files { file.frame == frame and is_old(files, at) }
  }

  var stale = List<Frame>()
  render_start = last_render_start(times_of(files), files.first_items(2))
  for at, file in files {
    invariant every frame: Frame {
      stale.has(frame) == any i in 0..at { files[i].frame == frame and is_old(files, i) }
    }

    is_left_over = render_start is some(start) and file.modified < start
    is_dip = 0 < at < files.size - 1
      and file.modified + time_tolerance < min(files[at - 1].modified, files[at + 1].modified)
    if is_left_over or is_dip { stale.push(file.frame) }
  }

  stale
}

fn median_size(files: [FrameFile]) -> Int {
  require not files.is_empty()
  claim every size: i128 { (size < result) == is_half_over(files, size) }

  sizes = files.map(file => file.size).sorted()
  prove every size: i128 { (size < sizes[files.size / 2]) == is_half_over(files, size) } by {
    count_over(sizes, size, files.size / 2)
  }

  sizes[files.size / 2]
}

fn times_of(files: [FrameFile]) -> List<Moment> {
  claim is_permutation(result, files.map(file => file.modified))
  claim every j in 0..result.size {
    every i in 0..j { result[i] <= result[j] }
  }

  files.map(file => file.modified).sorted()
}

// A sitting is a run of files with no long pause between them. The last render is the latest
// sitting of two files or more that wrote a fifth of them, or the `lowest` frames, as an overwrite
// that died early did. Any after it are only repairs.
fn last_render_start(times: [Moment], lowest: [FrameFile]) -> Moment? {
  proved require every j in 0..times.size {
    every i in 0..j { times[i] <= times[j] }
  }

  claim every time: Moment {
    precedes_render(times, lowest, time) == (result is some(start) and time < start)
  }

  var end = times.size
  for start in reverse 0..times.size {
    invariant start <= end <= times.size and is_pause(times, end)
    invariant every at in start..end { not is_pause(times, at) }
    invariant every later in start..times.size {
      every stop in 0..=times.size { not is_render(times, lowest, later, stop) }
    }

    if start > 0 and times[start] - times[start - 1] <= time_tolerance { continue }
    written = end - start
    has_lowest = lowest.all(file => times[start] <= file.modified <= times[end - 1])
    if written >= 2 and (written * 5 >= times.size or has_lowest) { return times[start] }
    end = start
  }

  none
}

// A healthy render is never sent back: a suspect is under half of another file's size, or over an
// hour older than another.
pub proof fn only_an_odd_file_is_suspect(files: [FrameFile], at: Size) {
  require at < files.size, files[at].size > 0
  claim if is_small(files, at) {
    any other in files { other.size > files[at].size * 2 }
  }

  claim if is_old(files, at) {
    any other in files { other.modified - files[at].modified > 1h }
  }
}
