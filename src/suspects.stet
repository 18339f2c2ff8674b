// Picks out the files of a sequence that are there, but look wrong.
import ./ranges { Frame }

pub data FrameFile {
  frame: Frame,
  size: Int,
  modified: Moment,
  // Its position in the scan's listing, by which claims follow it.
  listed_at: ProofOnly<Size> = proof_only(0),
}

// How many files on each side set the size that's usual for one.
const neighborhood = 12

// Machines of a farm finish out of order, so times this close don't mean anything.
const time_tolerance = 1h

// In both of these, `files` are the nonempty ones, in the order of their frames.
pub fn small_frames(files: [FrameFile]) -> List<Frame> {
  var small = List<Frame>()
  if files.is_empty() { return small }

  // A long stretch of black frames is its own neighborhood, so only the whole layer shows it up.
  overall = median_size(files)
  for at, file in files {
    nearby = median_size(files[max(at - neighborhood, 0)..min(at + neighborhood + 1, files.size)])
    if i128(file.size) * 2 < nearby or i128(file.size) * 10 < overall { small.push(file.frame) }
  }

  small
}

pub fn old_frames(files: [FrameFile]) -> List<Frame> {
  var stale = List<Frame>()
  render_start = last_render_start(files)
  for at, file in files {
    is_left_over = render_start is some(start) and file.modified < start
    is_dip = 0 < at < files.size - 1
      and file.modified + time_tolerance < min(files[at - 1].modified, files[at + 1].modified)
    if is_left_over or is_dip { stale.push(file.frame) }
  }

  stale
}

fn median_size(files: [FrameFile]) -> Int {
  require not files.is_empty()

  files.map(file => file.size).sorted()[files.size / 2]
}

// A sitting is a run of files with no long pause between them. The last render is the latest
// sitting that wrote a fifth of the files, and at least two. Any after it are only repairs.
fn last_render_start(files: [FrameFile]) -> Moment? {
  times = files.map(file => file.modified).sorted()
  var end = times.size
  for start in reverse 0..times.size {
    if start > 0 and times[start] - times[start - 1] <= time_tolerance { continue }
    written = end - start
    if written >= 2 and written * 5 >= times.size { return times[start] }
    end = start
  }

  none
}
