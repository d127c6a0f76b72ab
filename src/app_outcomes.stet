// What each request should do to the table, for the claims in app.stet. An outcome is the table
// that should come of it, or none if it should be refused.
part of app

spec fn App.has_tables_of(self, other: App) -> Bool {
  @map == other.map and @past == other.past and @future == other.future
}

spec fn App.is_one_step_after(self, before: App) -> Bool {
  @past == before.past + [before.snapshot()] and @future.is_empty()
}

// A refusal changes nothing but the notice.
spec fn App.has_outcome(self, before: App, outcome: Calibration?) -> Bool {
  if outcome is some(wanted) { return @has_accepted(before, wanted) }
  @notice is some(:refused(_)) and self == App { ..before, notice: @notice }
}

spec fn App.has_accepted(self, before: App, wanted: Calibration) -> Bool {
  @map.value == wanted and (@notice is some(:done(_)) or @notice == before.notice)
}

spec fn after_answer(
  map: Calibration,
  block: Block,
  cursor: Cell,
  question: Question,
  text: Str,
) -> Calibration? {
  match question {
    :pressure => after_change(map, block, :set(try map.pressure.read(text)))
    :factor => after_change(map, block, :multiply(try Amount.read(text)))
    :new_point(:pedal) => {
      point = try value_typed(map.pedal.scale, text)
      if insertion.add_pedal_point(map, point) returns grown { grown } else { none }
    }
    :new_point(:speed) => {
      point = try value_typed(map.speed.scale, text)
      if insertion.add_speed_point(map, point) returns grown { grown } else { none }
    }
    :new_place(direction) =>
      after_move(map, cursor, direction, try value_typed(map.axis(direction).scale, text))
    :probe_position => if position_typed(map, text) is none { none } else { map }
  }
}

// A change that alters no stored integer keeps the review mark.
spec fn after_change(map: Calibration, block: Block, change: Change) -> Calibration? {
  if edits.apply(map, block, change) returns changed {
    if changed.cells == map.cells { map } else { changed }
  } else {
    none
  }
}

// A reviewed baseline's mark comes back only with all of its values.
spec fn after_putting_back(map: Calibration, baseline: Calibration, block: Block) -> Calibration? {
  if reverting.put_back(map, baseline, block) returns reverted {
    if reverted.cells == map.cells { return map }
    if baseline.is_reviewed and reverted.has_same_values(baseline) { baseline } else { reverted }
  } else {
    none
  }
}

spec fn after_removal(map: Calibration, cursor: Cell, direction: Direction) -> Calibration? {
  index = cursor.index(direction)
  if respacing.remove_point(map, direction, index) returns smaller { smaller } else { none }
}

spec fn after_move(
  map: Calibration,
  cursor: Cell,
  direction: Direction,
  to: Stored,
) -> Calibration? {
  index = cursor.index(direction)
  if map.axis(direction).points.get(index) == to { return map }
  if respacing.move_point(map, direction, index, to) returns respaced { respaced } else { none }
}

spec fn position_typed(map: Calibration, text: Str) -> Position? {
  [pedal, speed] = text.words().list() else return none
  position = Position {
    pedal: try value_typed(map.pedal.scale, pedal),
    speed: try value_typed(map.speed.scale, speed),
  }

  if response.is_inside(map, position) { position } else { none }
}

spec fn value_typed(scale: Scale, text: Str) -> Stored? {
  steps = try scale.read(text)
  if scale.min <= steps <= scale.max { Stored.of(steps) } else { none }
}
