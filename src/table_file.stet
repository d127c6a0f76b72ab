// The JSON that a table is kept in.
import json { Json }
import ./axis { Axis, JumpLimit }
import ./calibration { Calibration }
import ./scale { Scale, Stored }

data SavedAxis is Json { scale: Scale, points: List<Stored>, jump_limit: JumpLimit }

data SavedTable {
  pedal: SavedAxis,
  speed: SavedAxis,
  pressure: Scale,
  cells: List<List<Stored>>,
  reviewed: Bool = false,
}

SavedTable is Json { is_saved = true }

pub data Invalid { reason: Text }

Invalid is Shown {
  fn text(self) -> Text { @reason }
}

spec fn SavedAxis.describes(self, axis: Axis) -> Bool {
  @scale == axis.scale and @points == axis.points and @jump_limit == axis.jump_limit
}

pub fn decode(contents: [u8]) -> Calibration {
  // Opening a file changes no value, and adds no review mark.
  claim if succeeds and json.decode_strict<SavedTable>(contents) returns file {
    file.pedal.describes(result.pedal)
      and file.speed.describes(result.speed)
      and file.pressure == result.pressure
      and file.cells == result.cells
      and file.reviewed == result.is_reviewed
  }

  saved = json.decode_strict<SavedTable>(contents) catch e {
    fail Invalid { reason: if e.path.is_empty() { "{e}" } else { "{e.path}: {e.reason}" } }
  }

  pedal = decode_axis("pedal", saved.pedal)
  speed = decode_axis("speed", saved.speed)
  var map = Calibration.new(pedal, speed, saved.pressure, saved.cells) catch e {
    fail Invalid { reason: "cells: {e}" }
  }

  if saved.reviewed {
    map.mark_reviewed() catch e { fail Invalid { reason: "reviewed: {e}" } }
  }

  map
}

fn decode_axis(name: Str, saved: SavedAxis) -> Axis {
  Axis.new(saved.scale, saved.points, saved.jump_limit) catch e {
    fail Invalid { reason: "{name}: {e}" }
  }
}

// The layout is written by hand, to keep each row on one line for people and for diffs.
pub fn encode(map: Calibration) -> Text {
  width = max("{map.pressure.min}".size, "{map.pressure.max}".size)
  rows = map.cells.map(row => "    {encode_row(row, width)}").join(",\n")
  """
    \{
      "pedal": {encode_axis(map.pedal)},
      "speed": {encode_axis(map.speed)},
      "pressure": {encode_scale(map.pressure)},
      "cells": [
    {rows}
      ],
      "reviewed": {map.is_reviewed}
    }

    """
}

fn encode_axis(axis: Axis) -> Text {
  """
    \{
        "scale": {encode_scale(axis.scale)},
        "points": {encode_row(axis.points, 0)},
        "jump_limit": \{"rise": {axis.jump_limit.rise}, "run": {axis.jump_limit.run}}
      }
    """
}

fn encode_scale(scale: Scale) -> Text {
  unit = json.quote(scale.unit)
  "\{\"unit\": {unit}, \"step\": {scale.number(1)}, \"min\": {scale.min}, \"max\": {scale.max}}"
}

fn encode_row(values: [Stored], width: Size) -> Text {
  "[" + values.map(value => "{value}".pad_start(width)).join(", ") + "]"
}
