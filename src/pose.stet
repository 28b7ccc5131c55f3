// The geometry of one frame.
import ./recording { Point }

// The position of each of the skeleton's joints.
pub type Pose = List<Point>

pub fn center(pose: [Point]) -> Point {
  var total = Point.zero()
  for point in pose { total += point }
  total / F64(pose.size)
}

pub fn shifted(pose: [Point], offset: Point) -> Pose { pose.map(point => point + offset) }

// The pose with its center at the origin, which leaves out where the figure has traveled to.
pub fn centered(pose: [Point]) -> Pose { shifted(pose, -center(pose)) }

pub fn halfway(from: [Point], to: [Point]) -> Pose {
  List.filled_by(from.size, joint => from[joint].mix(to[joint], 0.5))
}

pub fn difference(from: [Point], to: [Point]) -> Pose {
  List.filled_by(from.size, joint => to[joint] - from[joint])
}

// The root mean square, over the joints, of the length of `difference(joint)`.
pub fn typical_length(joint_count: Size, difference: fn(Int) -> Point) -> F64 {
  var total = 0.0
  for joint in 0..joint_count { total += difference(joint).length_squared() }
  (total / F64(joint_count)).sqrt()
}

// The same, leaving out the part that all the joints share, which is travel.
pub fn shape_length(joint_count: Size, difference: fn(Int) -> Point) -> F64 {
  var total = Point.zero()
  for joint in 0..joint_count { total += difference(joint) }
  travel = total / F64(joint_count)
  typical_length(joint_count, joint => difference(joint) - travel)
}

pub fn size(offsets: [Point]) -> F64 { typical_length(offsets.size, joint => offsets[joint]) }

pub fn shape_size(offsets: [Point]) -> F64 { shape_length(offsets.size, joint => offsets[joint]) }

pub fn distance(from: [Point], to: [Point]) -> F64 {
  typical_length(from.size, joint => to[joint] - from[joint])
}

pub fn shape_distance(from: [Point], to: [Point]) -> F64 { distance(centered(from), centered(to)) }

pub data Bounds { low: Point, high: Point }

pub fn Bounds.around(points: [Point]) -> Bounds {
  var low = points[0], high = points[0]
  for point in points {
    low = low.min(point)
    high = high.max(point)
  }

  Bounds { low, high }
}

pub fn Bounds.extent(self) -> Point { @high - @low }

// It's 0 for a point that's inside.
pub fn Bounds.distance_to(self, point: Point) -> F64 {
  (point - point.max(@low).min(@high)).length()
}

pub fn median(values: [F64]) -> F64 {
  ordered = values.sorted_by(value => value)
  (ordered[(ordered.size - 1) / 2] + ordered[ordered.size / 2]) / 2.0
}

// Where most of the points are, however far off the others.
pub fn median_point(points: [Point]) -> Point {
  Point { x: median(points.map(point => point.x)), y: median(points.map(point => point.y)) }
}

expect median([9.0, 1.0, 2.0]) == 2.0 and median([9.0, 1.0, 2.0, 4.0]) == 3.0
