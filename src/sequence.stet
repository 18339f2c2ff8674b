// The files of one layer of one version, and what's wrong with them.
import ./ranges { FrameSet, Span }
import ./suspects { FrameFile }

// The worst comes first.
pub table Fault | word: Str {
  missing       | "missing"
  empty         | "empty"
  small         | "small"
  stale         | "old"
}

pub type Sequence {
  // The path, with a # for each digit of the frame.
  pub readonly path: Text,
  pub readonly files: List<FrameFile>,
  pub readonly extent: Span,
  pub readonly filled: FrameSet,
  present: FrameSet,
  small: FrameSet,
  stale: FrameSet,
}
  claim every frame: Int { @filled.has(frame) == has_nonempty_file(@files, frame) }

  // The extent runs from the lowest file to the highest, whether or not they're empty.
  claim every file in @files { @extent.first <= file.frame <= @extent.last }
  claim has_file(@files, @extent.first) and has_file(@files, @extent.last)

pub spec fn has_file(files: [FrameFile], frame: Int) -> Bool {
  any file in files { file.frame == frame }
}

pub spec fn has_nonempty_file(files: [FrameFile], frame: Int) -> Bool {
  any file in files { file.frame == frame and file.size > 0 }
}

pub fn Sequence.new(path: Str, found: [FrameFile]) -> Sequence {
  require not found.is_empty()
  claim is_permutation(result.files, found)

  files = found.sorted_by(file => file.frame)
  nonempty = files.filter(file => file.size > 0)
  Sequence {
    path,
    files,
    extent: Span { first: files[0].frame, last: files[files.size - 1].frame },
    filled: frames_of(nonempty),
    present: frames_of(files),
    small: FrameSet.of(suspects.small_frames(nonempty)),
    stale: FrameSet.of(suspects.old_frames(nonempty)),
  }
}

fn frames_of(files: [FrameFile]) -> FrameSet {
  claim every frame: Int { result.has(frame) == has_file(files, frame) }

  FrameSet.of(files.map(file => file.frame))
}

pub fn Sequence.frames_with(self, fault: Fault, required: Span) -> FrameSet {
  match fault {
    :missing => @present.gaps_in(required)
    :empty => @filled.gaps_in(required).shared_with(@present)
    :small => FrameSet.of_span(required).shared_with(@small)
    :stale => FrameSet.of_span(required).shared_with(@stale)
  }
}

// The required frames that have no file, or an empty one.
pub fn Sequence.gaps(self, required: Span) -> FrameSet {
  claim every frame: Int {
    result.has(frame)
      == (required.first <= frame <= required.last and not has_nonempty_file(@files, frame))
  }

  @filled.gaps_in(required)
}

pub fn Sequence.gaps_and_suspects(self, required: Span) -> FrameSet {
  claim every frame in required.first..=required.last {
    result.has(frame) or has_nonempty_file(@files, frame)
  }

  @filled.without(@small).without(@stale).gaps_in(required)
}
