// Searches a range of clocks for the one that costs least, by branch and bound. Unlike nudging a
// clock, that works when the cost is flat between cliffs, as it is for steps and states.
import ./clocks { Correction, billion }
import ./units { Span }

// The clocks whose reading at bench time `pivot` is within `shift` of the center's, and whose drift
// is within `tilt` of the center's.
pub data Region { center: Correction, pivot: Int, shift: Int, tilt: Int }

// A channel that's wrong all over has countless clocks that are about as good as each other, so a
// search settles for the best so far once it has split this many regions, or as many as it's told.
pub const max_splits = 1000

pub fn Region.only(clock: Correction) -> Region {
  Region { center: clock, pivot: 0, shift: 0, tilt: 0 }
}

pub fn Region.is_one_clock(self) -> Bool { @shift == 0 and @tilt == 0 }

// If the center puts a sample at `time`, the other clocks put it at most this far from there.
pub fn Region.leeway(self, time: Int) -> Int {
  apart = F64(@shift) * F64(billion) + F64((time - @pivot).abs()) * F64(@tilt)
  units.nearest(apart / F64(billion + @center.drift - @tilt))
}

// The first and the last bench time that the region's clocks may give a recorder's time.
pub fn Region.earliest(self, recorder_time: Int) -> Int {
  time = @center.bench_time(recorder_time)
  time - @leeway(time)
}

pub fn Region.latest(self, recorder_time: Int) -> Int {
  time = @center.bench_time(recorder_time)
  time + @leeway(time)
}

// The same readings at the pivot, first with no drift and then with any plausible one.
pub fn Region.plausible(self) -> List<Region> {
  [0, clocks.max_plausible_drift].map(tilt => Region {
    ..self,
    center: @center.with_drift(0, @pivot),
    tilt,
  })
}

// Splits the shift or the tilt, whichever moves the ends of the test further.
fn Region.halves(self, tested: Span) -> List<Region> {
  leeway = max(@leeway(tested.start), @leeway(tested.end))
  if leeway == 0 { return [] }
  if leeway <= 2 * @shift {
    return [-1, 1].map(side => Region {
      ..self,
      center: Correction { ..@center, offset: @center.offset + side * @shift.ceil_div(2) },
      shift: @shift / 2,
    })
  }

  [-1, 1].map(side => Region {
    ..self,
    center: @center.with_drift(@center.drift + side * @tilt.ceil_div(2), @pivot),
    tilt: @tilt / 2,
  })
}

pub data Best<Cost> { clock: Correction, cost: Cost }

// Replaces `best` if a clock in the region costs less. `least_cost` has to be exact for a region of
// one clock, and for any other, no more than what any of its clocks costs.
pub fn Region.search<Cost: Ordered + Plain>(
  self,
  tested: Span,
  edit best: Best<Cost>,
  least_cost: fn(Region) -> Cost,
  splits: Int = max_splits,
) {
  var waiting = Heap<((Cost, Cost), Region)>(), parts: List<Region> = [self]
  for _ in 0..=splits {
    for part in parts {
      bound = least_cost(part)
      if bound >= best.cost { continue }
      cost = least_cost(Region.only(part.center))
      if cost < best.cost { best = Best { clock: part.center, cost } }
      waiting.push(((bound, cost), part), (a, b) => a.0 < b.0)
    }

    ((bound, _), next) = waiting.pop((a, b) => a.0 < b.0) else return
    if bound >= best.cost { return }
    parts = next.halves(tested)
  }
}
