// The JSON that a table is kept in.
import codec
import json { Json }
import sha256
import ./axis { Axis, JumpLimit, MaxPoints }
import ./calibration { Calibration, Direction }
import ./scale { Scale, Stored }

data SavedAxis {
  scale: Scale,
  points: List<Stored>,
  jump_limit: JumpLimit,
  max_points: MaxPoints? = none,
}

SavedAxis is Json { null_is_none = false }

data SavedTable {
  pedal: SavedAxis,
  speed: SavedAxis,
  pressure: Scale,
  cells: List<List<Stored>>,
  reviewed: Bool = false,
  review_seal: Text? = none,
}

SavedTable is Json { is_saved = true }

// Why a file's review mark doesn't count.
pub type DroppedMark = no_seal | wrong_seal

pub data Decoded { map: Calibration, dropped_mark: DroppedMark? = none }

pub data Invalid { reason: Text }

Invalid is Shown {
  fn text(self) -> Text { @reason }
}

spec fn SavedAxis.describes(self, axis: Axis) -> Bool {
  @scale == axis.scale
    and @points == axis.points
    and @jump_limit == axis.jump_limit
    and @max_points == axis.max_points
}

pub fn decode(contents: [u8]) -> Decoded {
  // Opening a file changes no value.
  claim if succeeds and json.decode_strict<SavedTable>(contents) returns file {
    file.pedal.describes(result.map.pedal)
      and file.speed.describes(result.map.speed)
      and file.pressure == result.map.pressure
      and file.cells == result.map.cells
  }

  // A mark counts just if it was sealed with these values, and is never dropped without a reason.
  claim if succeeds and json.decode_strict<SavedTable>(contents) returns file {
    result.map.is_reviewed == (file.reviewed and file.review_seal == seal_of(result.map))
      and (result.dropped_mark is not none) == (file.reviewed and not result.map.is_reviewed)
  }

  saved = json.decode_strict<SavedTable>(contents) catch e {
    fail Invalid { reason: if e.path.is_empty() { "{e}" } else { "{e.path}: {e.reason}" } }
  }

  pedal = decode_axis(:pedal, saved.pedal)
  speed = decode_axis(:speed, saved.speed)
  var map = Calibration.new(pedal, speed, saved.pressure, saved.cells) catch e {
    fail Invalid { reason: "cells: {e}" }
  }

  if not saved.reviewed { return Decoded { map } }
  seal = saved.review_seal else return Decoded { map, dropped_mark: :no_seal }
  if seal != seal_of(map) { return Decoded { map, dropped_mark: :wrong_seal } }
  map.mark_reviewed() catch e { fail Invalid { reason: "reviewed: {e}" } }
  Decoded { map }
}

fn decode_axis(direction: Direction, saved: SavedAxis) -> Axis {
  Axis.new(saved.scale, saved.points, saved.jump_limit, saved.max_points) catch e {
    fail Invalid { reason: "{direction.name}: {e}" }
  }
}

pub fn encode(map: Calibration) -> Text {
  encode_with_seal(map, if map.is_reviewed { seal_of(map) } else { none })
}

// The digest of the file that these values would have if they weren't reviewed. So any change to
// that file's layout would drop the mark of every table that has been saved.
fn seal_of(map: Calibration) -> Text { digest_of(encode_with_seal(map, none)) }

pub fn digest_of(contents: [u8]) -> Text { codec.hex(sha256.sha256(contents)) }

// The layout is written by hand, to keep each row on one line for people and for diffs.
fn encode_with_seal(map: Calibration, seal: Text?) -> Text {
  review = if seal is some(digest) { "true,\n  \"review_seal\": \"{digest}\"" } else { "false" }
  width = max("{map.pressure.min}".size, "{map.pressure.max}".size)
  rows = map.cells.map(row => "    {encode_row(row, width)}").join(",\n")
  """
    \{
      "pedal": {encode_axis(map.pedal)},
      "speed": {encode_axis(map.speed)},
      "pressure": {encode_scale(map.pressure)},
      "cells": [
    {rows}
      ],
      "reviewed": {review}
    }

    """
}

fn encode_axis(axis: Axis) -> Text {
  room = if axis.max_points is some(most) { ",\n    \"max_points\": {most}" } else { "" }
  """
    \{
        "scale": {encode_scale(axis.scale)},
        "points": {encode_row(axis.points, 0)},
        "jump_limit": \{"rise": {axis.jump_limit.rise}, "run": {axis.jump_limit.run}}{room}
      }
    """
}

fn encode_scale(scale: Scale) -> Text {
  unit = json.quote(scale.unit)
  "\{\"unit\": {unit}, \"step\": {scale.number(1)}, \"min\": {scale.min}, \"max\": {scale.max}}"
}

fn encode_row(values: [Stored], width: Size) -> Text {
  "[" + values.map(value => "{value}".pad_start(width)).join(", ") + "]"
}
