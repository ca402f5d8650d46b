// The shape of the circuit, in the units of its picture.
import ../rules/replay { pit_reach }

pub data Point { x: F64, y: F64 }

const start_line = Point { x: 165.0, y: 205.0 }

// Each corner's x and y, clockwise from the start line, and how far before it the road begins to
// bend.
const corners: List<(F64, F64, F64)> = [
  (6.0, 205.0, 36.0), (66.0, 152.0, 18.0), (40.0, 120.0, 18.0), (64.0, 88.0, 18.0),
  (14.0, 50.0, 28.0), (50.0, 4.0, 30.0), (206.0, 146.0, 24.0), (242.0, 112.0, 24.0),
  (178.0, 52.0, 24.0), (212.0, 12.0, 26.0), (304.0, 40.0, 42.0), (304.0, 126.0, 18.0),
  (270.0, 150.0, 18.0), (306.0, 205.0, 34.0),
]

const steps = 600
const pit_offset = 17.0

// Points at equal distances round the lap.
const outline = evenly_spaced(road())

fn road() -> List<Point> {
  var points: List<Point> = [start_line]
  for at in 0..corners.size { points.append(bend(at)) }
  points + [start_line]
}

fn corner(at: Int) -> Point {
  (x, y, _) = corners[at.floor_mod(corners.size)]
  Point { x, y }
}

// A quadratic curve round a corner.
fn bend(at: Int) -> List<Point> {
  apex = corner(at)
  (before, after, length) = (corner(at - 1), corner(at + 1), corners[at].2)
  entry = apex.toward(before, length / apex.distance_to(before))
  exit = apex.toward(after, length / apex.distance_to(after))
  List.filled_by(11, step => {
    share = F64(step) / 10.0
    entry.toward(apex, share).toward(apex.toward(exit, share), share)
  })
}

fn evenly_spaced(points: [Point]) -> List<Point> {
  var lengths: List<F64> = [0.0]
  for at in 1..points.size {
    lengths.push(lengths[at - 1] + points[at].distance_to(points[at - 1]))
  }

  List.filled_by(steps, step => {
    length = lengths[points.size - 1] * F64(step) / F64(steps)
    at = lengths.partition_point(it => it <= length) - 1
    points[at].toward(points[at + 1], (length - lengths[at]) / (lengths[at + 1] - lengths[at]))
  })
}

pub fn Point.distance_to(self, other: Point) -> F64 {
  (across, down) = (other.x - @x, other.y - @y)
  (across * across + down * down).sqrt()
}

fn Point.toward(self, other: Point, share: F64) -> Point {
  Point { x: @x + (other.x - @x) * share, y: @y + (other.y - @y) * share }
}

fn on_line(laps: F64) -> Point {
  along = (laps - laps.floor()) * F64(steps)
  step = along.floor().to_int_clamped(0, steps - 1)
  outline[step].toward(outline[(step + 1) % steps], along - F64(step))
}

// The point that a car reaches after so many laps, moved `inward` toward the infield.
pub fn point(laps: F64, inward: F64 = 0.0) -> Point {
  (here, back, on) = (on_line(laps), on_line(laps - 0.005), on_line(laps + 0.005))
  scale = inward / back.distance_to(on)
  Point { x: here.x - (on.y - back.y) * scale, y: here.y + (on.x - back.x) * scale }
}

// How far the pit lane is from the circuit, which it leaves and rejoins at an angle.
pub fn pit_lane_offset(laps: F64) -> F64 {
  from_line = (laps - laps.round()).abs()
  pit_offset * (3.0 * (1.0 - from_line / pit_reach)).clamp(0.0, 1.0)
}

pub const circuit_points = as_svg(outline)

pub const pit_lane_points = as_svg([-1.0, -0.66, 0.66, 1.0].map(share => {
  point(share * pit_reach, inward: pit_lane_offset(share * pit_reach))
}))

fn as_svg(points: [Point]) -> Text {
  points.map(it => "{it.x.to_fixed(1)},{it.y.to_fixed(1)}").join(" ")
}

expect point(0.0) == start_line and point(3.0) == point(0.0)
expect point(0.0, inward: pit_lane_offset(0.0)).distance_to(Point { x: 165.0, y: 188.0 }) < 0.1

test "a car covers the same ground in every part of a lap" {
  // The strides are short, so that a straight line measures one even in a hairpin.
  stride = point(0.0).distance_to(point(0.002))
  for step in -500..500 {
    moved = point(F64(step) / 500.0).distance_to(point(F64(step + 1) / 500.0))
    expect (moved / stride - 1.0).abs() < 0.05
  }
}
