// The points along one side of the table.
import json { Json }
import ./scale { Scale, Stored }

// Pressure may change by `rise` of its steps for every `run` steps along an axis. It's a slope so
// that a jump can't be hidden by inserting points.
pub data JumpLimit { rise: Stored, run: Stored }
  where rise >= 0 and run > 0, "rise can't be negative, and run must be above 0"

pub JumpLimit is Json

pub type MaxPoints = Int where it >= 2, "must be at least 2"

pub type Axis {
  pub readonly scale: Scale,
  pub readonly points: List<Stored>,
  pub readonly jump_limit: JumpLimit,
  // The controller's room, or none for no limit. An axis may go beyond it while it's being
  // re-spaced.
  pub readonly max_points: MaxPoints?,
}
  claim @points.size >= 2
  claim is_rising(@points)
  claim every point in @points { @scale.min <= point <= @scale.max }

pub type AxisError =
  | too_few_points
  | not_rising(before: Stored, after: Stored)
  | duplicate(Text)
  | not_above(Text)
  | not_below(Text)

AxisError is Shown {
  fn text(self) -> Text {
    match self {
      :too_few_points => "an axis needs at least two points"
      :not_rising(before, after) => "points must increase strictly, but {after} follows {before}"
      :duplicate(point) => "there's already a point at {point}"
      :not_above(neighbor) => "the point must stay above its neighbor at {neighbor}"
      :not_below(neighbor) => "the point must stay below its neighbor at {neighbor}"
    }
  }
}

pub spec fn is_rising(points: [Stored]) -> Bool {
  every later in 0..points.size {
    every earlier in 0..later { points[earlier] < points[later] }
  }
}

pub fn Axis.new(
  take scale: Scale,
  points: [Stored],
  jump_limit: JumpLimit,
  max_points: MaxPoints? = none,
) -> Axis {
  claim succeeds
    == (points.size >= 2
      and is_rising(points)
      and every point in points { scale.min <= point <= scale.max })
  claim if succeeds {
    result.points == points
      and result.scale == scale
      and result.jump_limit == jump_limit
      and result.max_points == max_points
  }

  if points.size < 2 { fail AxisError.too_few_points }
  for at, point in points {
    _ = scale.checked(point)
    if at > 0 and points[at - 1] >= point { fail AxisError.not_rising(points[at - 1], point) }
  }

  Axis { scale, points: copy points, jump_limit, max_points }
}

pub fn Axis.size(self) -> Size { @points.size }

pub fn Axis.first(self) -> Stored {
  claim @points.has(result) and every point in @points { result <= point }

  @points[0]
}

pub fn Axis.last(self) -> Stored {
  claim @points.has(result) and every point in @points { result >= point }

  @points[@points.size - 1]
}

// Writes the point at an index with its unit.
pub fn Axis.label(self, index: Size) -> Text { @scale.quantity(@points[index]) }

pub fn Axis.segment_label(self, segment: Size) -> Text {
  "{@scale.number(@points[segment])} to {@label(segment + 1)}"
}

// The index that a point has, or would have if it were inserted.
pub fn Axis.place_for(self, point: Stored) -> Size {
  claim result <= @points.size
  claim every at in 0..@points.size { (@points[at] < point) == (at < result) }

  @points.partition_point(other => other < point)
}

// Says that two axes differ in their points at most.
pub spec fn Axis.has_same_settings(self, other: Axis) -> Bool {
  @scale == other.scale and @jump_limit == other.jump_limit and @max_points == other.max_points
}

pub spec fn Axis.fits_its_room(self) -> Bool {
  if @max_points is some(most) { @points.size <= most } else { true }
}

pub spec fn Axis.can_insert(self, point: Int) -> Bool {
  @scale.min <= point <= @scale.max and every other in @points { other != point }
}

pub fn Axis.with_point(self, point: Stored) -> Axis {
  claim succeeds == @can_insert(point)
  claim if succeeds {
    result.points == @points[..@place_for(point)] + [point] + @points[@place_for(point)..]
  }

  claim if succeeds { result.has_same_settings(self) }

  if @index_of(point) is some(index) { fail AxisError.duplicate(@label(index)) }
  var points = @points
  points.insert(@place_for(point), @scale.checked(point))
  Axis { ..self, points }
}

pub fn Axis.without_point(self, index: Size) -> Axis {
  require index < @points.size
  claim succeeds == (@points.size > 2)
  claim if succeeds { result.points == @points[..index] + @points[index + 1..] }
  claim if succeeds { result.has_same_settings(self) }

  if @points.size <= 2 { fail AxisError.too_few_points }
  var points = @points
  _ = points.remove(index)
  Axis { ..self, points }
}

pub spec fn Axis.is_between_neighbors(self, index: Int, place: Int) -> Bool {
  every at, other in @points {
    (at >= index or other < place) and (at <= index or other > place)
  }
}

// Refuses a new place for a point unless it's strictly between that point's neighbors.
pub fn Axis.check_neighbors(self, index: Size, place: Stored) {
  require index < @points.size
  claim succeeds == @is_between_neighbors(index, place)

  if index > 0 and place <= @points[index - 1] { fail AxisError.not_above(@label(index - 1)) }
  if index + 1 < @points.size and place >= @points[index + 1] {
    fail AxisError.not_below(@label(index + 1))
  }
}

pub fn Axis.index_of(self, point: Stored) -> Size? {
  claim if result is some(index) { index < @points.size and @points[index] == point }
  claim if result is none { not @points.has(point) }

  index = @place_for(point)
  if @points.get(index) == point { index } else { none }
}

pub fn Axis.covers(self, position: i128) -> Bool {
  claim result
    == (@points.any(point => point <= position) and @points.any(point => point >= position))

  @first() <= position <= @last()
}

// Returns the index of the point that begins the segment which a position is in.
pub fn Axis.segment(self, position: Stored) -> Size {
  require @covers(position)
  claim result + 1 < @points.size
  claim @points[result] <= position <= @points[result + 1]
  claim position < @points[result + 1] or result + 2 == @points.size

  min(@points.partition_point(point => point <= position), @points.size - 1) - 1
}

// Returns the indexes of the points on either side of a position, or that of its own point twice.
pub fn Axis.points_around(self, position: Stored) -> (Size, Size) {
  if @index_of(position) is some(index) { return (index, index) }
  before = @segment(position)
  (before, before + 1)
}

pub fn Axis.gap(self, segment: Size) -> Int { @points[segment + 1] - @points[segment] }

// Follows a straight line along a segment, from `start` to `end`. To stay exact, the result is left
// multiplied by the segment's gap.
pub fn Axis.blend(self, segment: Size, position: Stored, start: i128, end: i128) -> i128 {
  start * (@points[segment + 1] - position) + end * (position - @points[segment])
}

pub fn Axis.is_steep(self, segment: Size, pressure_change: Int) -> Bool {
  i128(pressure_change).abs() * @jump_limit.run > i128(@jump_limit.rise) * @gap(segment)
}
