// Recorders whose errors stay within tolerance, but look like a shift in time.
import random
import /src/inspection { Pair }
import /src/profiles { Shape }
import /src/rig { Rig }
import /src/units { nearest, one }
import ./helpers { altitude }

pub const slow_climb =
  altitude([(0.0, 0.0), (10.0, 0.0), (50.0, 1000.0), (60.0, 1000.0)], 4.0, 0.125)

// Errors that stay within tolerance, but don't average out as noise does.
pub type Skew = bias | gain | truncation | wander

// `size` is the largest error, as a share of the tolerance, and may be negative.
pub fn Skew.apply(self, size: F64, edit pair: Pair) {
  most = size * F64(pair.signal.channel.tolerance)
  peak = pair.signal.samples.map(sample => sample.value.abs()).max() else panic("no signal")
  count = pair.recorded.samples.size
  for at, edit sample in pair.recorded.samples {
    share = match self {
      :bias => 1.0
      :gain => F64(sample.value) / F64(peak)
      :truncation => F64(sample.value.floor_mod(7 * one)) / F64(7 * one)
      :wander => (5.0 * F64(at) / F64(count)).sin()
    }

    sample.value += nearest(most * share)
  }
}

// Draws a channel that's stored throughout the test and no longer. Its slopes are so gentle that
// its tolerance is worth several samples.
pub fn draw_skewed(edit rng: random.Rng, rig: Rig, skew: Skew) -> Pair {
  shape = [Shape.ramps, :turns][rng.below(2)]
  var profile = shape.draw(edit rng, "sound", rig.length, 15.0, 55.0)
  profile.tolerance *= if shape is :ramps { 6.0 } else { 3.0 }
  profile.noise /= 10.0
  var pair = profile.record(rig)
  skew.apply(1.8 * rng.float() - 0.9, edit pair)
  pair
}
