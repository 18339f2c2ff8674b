// The frames that each of a shot's layers needs, and those that the shot has as a result.
import ./ranges { BadRange, FrameSet, Span, Stride, covers, range_names }

// What one layer has to have. A hold is a frame that's shown throughout the shot.
pub data Need { frames: Frozen<FrameSet>, is_hold: Bool = false } where frames.spans.size > 0

pub fn Need.of_span(span: Span) -> Need { Need { frames: Frozen.of(FrameSet.of_span(span)) } }

// A stepped frame takes memory, where a plain range of any length doesn't.
const max_stepped_frames = 100_000

pub type BadFrames = blank | too_many | range(BadRange)

pub fn BadFrames.reason(self) -> Text {
  match self {
    :blank => "the frames are blank"
    :too_many => "there are over {max_stepped_frames.with_commas()} stepped frames"
    :range(bad) => "the frames {bad.reason}"
  }
}

// Reads a sheet's frames, such as "1-6x2,9" or "hold 1001".
pub fn Need.read(text: Str) -> Need {
  claim if succeeds {
    result.is_hold == text.starts_with("hold ") and every frame: Int {
      result.frames.has(frame)
        == if result.is_hold {
          parsed_int(text.bytes[5..].trim()) == frame
        } else {
          any range in text.parts(',') { range_names(range.trim(), frame) }
        }
    }
  }

  if text.is_empty() { fail BadFrames.blank }
  if text.strip_prefix("hold ") is some(number) {
    frame = ranges.read_frame(number.trim()) else fail BadFrames.range(:malformed)
    return Need { frames: Frozen.of(FrameSet.of([frame])), is_hold: true }
  }

  var spans = List<Span>(), stepped = 0
  parts = text.split(',').list()
  for at, range in parts {
    invariant every frame: Int {
      covers(spans, frame) == any done in 0..at { range_names(text.parts(',')[done].trim(), frame) }
    }

    stride = Stride.read(range.trim()) catch e { fail BadFrames.range(e) }
    if has_step(range) { stepped += stride.count() }
    if stepped > max_stepped_frames { fail BadFrames.too_many }
    spans += stride.spans()
  }

  Need { frames: Frozen.of(FrameSet.of_spans(spans)) }
}

pub fn has_step(frames: Str) -> Bool { frames.has('x') }

pub type Requirement {
  pub readonly layers: Map<Text, Need>,
  pub readonly frames: Frozen<FrameSet>,
  pub readonly extent: Span,
}
  claim @layers.size > 0

  // The shot's frames are all that its layers need. Held ones count only if there are no others.
  claim every frame: Int {
    @frames.has(frame) == any _, need in @layers {
      need.frames.has(frame) and (not need.is_hold or are_all_holds(@layers))
    }
  }

  // The extent runs from the lowest of those frames to the highest.
  claim @frames.has(@extent.first) and @frames.has(@extent.last)
  claim every frame: Int {
    if @frames.has(frame) { @extent.first <= frame <= @extent.last }
  }

pub spec fn are_all_holds(layers: Map<Text, Need>) -> Bool {
  every _, need in layers { need.is_hold }
}

pub fn Requirement.of(take layers: Map<Text, Need>) -> Requirement {
  require layers.size > 0
  claim identical(result.layers, layers)

  is_still = layers.all((_, need) => need.is_hold)
  frames = all_frames(layers.values().filter(need => is_still or not need.is_hold))
  extent = frames.extent() else panic("a layer needs a frame")
  Requirement { layers, frames, extent }
}

fn all_frames(needs: [Need]) -> Frozen<FrameSet> {
  claim every frame: Int {
    result.has(frame) == any need in needs { need.frames.has(frame) }
  }

  // Most shots' layers need the same frames, and stepped ones are worth sharing.
  if needs.all(need => need.frames == needs[0].frames) { return needs[0].frames }
  Frozen.of(FrameSet.of_spans(needs.flat_map(need => copy need.frames.spans)))
}
