// The frames that each of a shot's layers needs, and those that the shot has as a result.
import ./ranges { FrameSet, Span }

// What one layer has to have. A hold is a frame that's shown throughout the shot.
pub data Need { frames: Frozen<FrameSet>, is_hold: Bool = false } where frames.spans.size > 0

pub fn Need.of_span(span: Span) -> Need { Need { frames: Frozen.of(FrameSet.of_span(span)) } }

pub type Requirement {
  pub readonly layers: Map<Text, Need>,
  pub readonly frames: FrameSet,
  pub readonly extent: Span,
}
  claim @layers.size > 0

  // The shot's frames are all that its layers need. Held ones count only if there are no others.
  claim every frame: Int {
    @frames.has(frame) == any _, need in @layers {
      need.frames.has(frame) and (not need.is_hold or are_all_holds(@layers))
    }
  }

  // The extent runs from the lowest of those frames to the highest.
  claim @frames.has(@extent.first) and @frames.has(@extent.last)
  claim every frame: Int {
    if @frames.has(frame) { @extent.first <= frame <= @extent.last }
  }

pub spec fn are_all_holds(layers: Map<Text, Need>) -> Bool {
  every _, need in layers { need.is_hold }
}

pub fn Requirement.of(take layers: Map<Text, Need>) -> Requirement {
  require layers.size > 0
  claim identical(result.layers, layers)

  is_still = layers.all((_, need) => need.is_hold)
  counted = layers.values().filter(need => is_still or not need.is_hold)
  frames = FrameSet.of_spans(counted.flat_map(need => copy need.frames.spans))
  extent = frames.extent() else panic("a layer needs a frame")
  Requirement { layers, frames, extent }
}
