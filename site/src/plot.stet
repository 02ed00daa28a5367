// The scales of a trip's chart, which has time across and distance from the nest up.
import ./point { Point }
import ./trip { Sample, Trip }
import ./units

pub data Plot { left: F64, right: F64, top: F64, bottom: F64, seconds: F64, cm: F64 }

// Scales that fit the whole trip between two corners.
pub fn Plot.new(trip: Trip, top_left: Point, bottom_right: Point) -> Plot {
  Plot {
    left: top_left.x,
    right: bottom_right.x,
    top: top_left.y,
    bottom: bottom_right.y,
    seconds: units.in_seconds(max(trip.ticks(), 1)),
    cm: units.in_cm(max(trip.last().end(), 1)),
  }
}

pub fn Plot.x(self, seconds: F64) -> F64 { @left + (@right - @left) * seconds / @seconds }

pub fn Plot.y(self, cm: F64) -> F64 { @bottom - (@bottom - @top) * cm / @cm }

pub fn Plot.at(self, ticks: Int, distance: Int) -> Point {
  Point { x: @x(units.in_seconds(ticks)), y: @y(units.in_cm(distance)) }
}

pub fn Plot.curve(self, samples: [Sample], distance: fn(Sample) -> Int) -> List<Point> {
  samples.map(sample => @at(sample.ticks, distance(sample)))
}

// The area between a curve and the time axis.
pub fn Plot.under(self, curve: [Point]) -> List<Point> {
  curve + [Point { x: @right, y: @bottom }, Point { x: @left, y: @bottom }]
}

// The part of the ant's curve that it has walked by this time.
pub fn Plot.walked_by(self, trip: Trip, ticks: Int) -> List<Point> {
  curve = @curve(trip.samples, sample => sample.ant)
  next = trip.samples.find_where(sample => sample.ticks > ticks) else return curve
  if next == 0 { return curve[..1] }

  (before, after) = (trip.samples[next - 1].ticks, trip.samples[next].ticks)
  fraction = F64(ticks - before) / F64(after - before)
  curve[..next] + [curve[next - 1].toward(curve[next], fraction)]
}

// Round whole numbers from 0 up to a limit, with at most five steps between them.
pub fn marks(limit: F64) -> List<F64> {
  power = F64(10).pow(max(limit / 5.0, 1.0).log10().floor())
  step = power * ([1.0, 2.0, 5.0].first_where(factor => limit < 6.0 * power * factor) else 10.0)
  List.filled_by((limit / step).floor().to_int_clamped(0, 5) + 1, i => F64(i) * step)
}
