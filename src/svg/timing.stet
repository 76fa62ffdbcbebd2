// Says when things happen in the loop.
import ./text { number }

const time_places = 8

// As a loop begins, the last one's picture fades to a faint guide.
pub const guide_opacity = 0.16
pub const fade_times = "0;0.05;0.15;1"

// Every animation has these `attributes`, so that they all keep in step.
pub data Timing { attributes: Text, sample_count: Size }

pub fn Timing.new(loop_time: Duration, sample_count: Size) -> Timing {
  attributes = "dur='{number(loop_time.float_seconds(), 6)}s' repeatCount='indefinite'"
  Timing { attributes, sample_count }
}

// Returns how much of the loop has passed at a sample.
pub fn Timing.moment_of(self, sample: Int) -> Text {
  number(F64(sample) / F64(@sample_count), time_places)
}

// Steps through these visibilities. The first holds as the loop begins, and each of the others from
// one of these samples.
pub fn Timing.switch(self, states: Str, changes: [Size]) -> Text {
  times = changes.map(sample => @moment_of(sample)).join(";")
  "<animate attributeName='visibility' calcMode='discrete' values='{states}' keyTimes='0;{times}' {@attributes}/>"
}
