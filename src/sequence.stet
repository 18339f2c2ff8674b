// The files of one layer of one version, and what's wrong with them.
import ./ranges { FrameSet, Span }
import ./suspects { FrameFile, is_old, is_small }

// The worst comes first.
pub table Fault | word: Str {
  missing       | "missing"
  empty         | "empty"
  small         | "small"
  stale         | "old"
}

pub type Sequence {
  // The path, with a # for each digit of the frame.
  pub readonly path: Text,
  pub readonly files: List<FrameFile>,
  pub readonly extent: Span,
  pub readonly filled: FrameSet,
  present: FrameSet,
  small: FrameSet,
  stale: FrameSet,
}
  claim every frame: Int { @filled.has(frame) == has_nonempty_file(@files, frame) }
  claim every frame: Int { @present.has(frame) == has_file(@files, frame) }
  claim every frame: Int {
    @small.has(frame) == has_small_file(nonempty_in(@files), frame)
  }
  claim every frame: Int {
    @stale.has(frame) == has_old_file(nonempty_in(@files), frame)
  }

  // A file's neighbors in the list are its neighbors in the animation.
  claim every j in 0..@files.size {
    every i in 0..j { @files[i].frame <= @files[j].frame }
  }

  // The extent runs from the lowest file to the highest, whether or not they're empty.
  claim every file in @files { @extent.first <= file.frame <= @extent.last }
  claim has_file(@files, @extent.first) and has_file(@files, @extent.last)

pub spec fn has_file(files: [FrameFile], frame: Int) -> Bool {
  any file in files { file.frame == frame }
}

pub spec fn has_nonempty_file(files: [FrameFile], frame: Int) -> Bool {
  any file in files { file.frame == frame and file.size > 0 }
}

spec fn nonempty_in(files: [FrameFile]) -> [FrameFile] { files.filter(file => file.size > 0) }

spec fn has_small_file(files: [FrameFile], frame: Int) -> Bool {
  opaque
  any at, file in files { file.frame == frame and is_small(files, at) }
}

spec fn has_old_file(files: [FrameFile], frame: Int) -> Bool {
  opaque
  any at, file in files { file.frame == frame and is_old(files, at) }
}

pub spec fn has_fault(files: [FrameFile], fault: Fault, frame: Int) -> Bool {
  match fault {
    :missing => not has_file(files, frame)
    :empty => has_file(files, frame) and not has_nonempty_file(files, frame)
    :small => has_small_file(nonempty_in(files), frame)
    :stale => has_old_file(nonempty_in(files), frame)
  }
}

pub spec fn is_suspect(files: [FrameFile], frame: Int) -> Bool {
  has_fault(files, :small, frame) or has_fault(files, :stale, frame)
}

pub fn Sequence.new(path: Str, found: [FrameFile]) -> Sequence {
  require not found.is_empty()
  claim is_permutation(result.files, found)

  files = found.sorted_by(file => file.frame)
  nonempty = files.filter(file => file.size > 0)
  Sequence {
    path,
    files,
    extent: Span { first: files[0].frame, last: files[files.size - 1].frame },
    filled: frames_of(nonempty),
    present: frames_of(files),
    small: small_in(nonempty),
    stale: old_in(nonempty),
  }
}

fn frames_of(files: [FrameFile]) -> FrameSet {
  claim every frame: Int { result.has(frame) == has_file(files, frame) }

  FrameSet.of(files.map(file => file.frame))
}

fn small_in(files: [FrameFile]) -> FrameSet {
  claim every frame: Int { result.has(frame) == has_small_file(files, frame) }

  FrameSet.of(suspects.small_frames(files))
}

fn old_in(files: [FrameFile]) -> FrameSet {
  claim every frame: Int { result.has(frame) == has_old_file(files, frame) }

  FrameSet.of(suspects.old_frames(files))
}

pub fn Sequence.frames_with(self, fault: Fault, required: FrameSet) -> FrameSet {
  claim every frame: Int {
    result.has(frame) == (required.has(frame) and has_fault(@files, fault, frame))
  }

  match fault {
    :missing => required.without(@present)
    :empty => @present.without(@filled).shared_with(required)
    :small => @small.shared_with(required)
    :stale => @stale.shared_with(required)
  }
}

// The required frames that have no file, or an empty one.
pub fn Sequence.gaps(self, required: FrameSet) -> FrameSet {
  claim every frame: Int {
    result.has(frame) == (required.has(frame) and not has_nonempty_file(@files, frame))
  }

  required.without(@filled)
}

pub fn Sequence.gaps_and_suspects(self, required: FrameSet) -> FrameSet {
  claim every frame: Int {
    result.has(frame)
      == (required.has(frame)
        and (not has_nonempty_file(@files, frame) or is_suspect(@files, frame)))
  }

  required.without(@filled.without(@small).without(@stale))
}
