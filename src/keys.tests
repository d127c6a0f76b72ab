// Types generated sessions into the editor, and compares it with a plain one after each action.
import ./bench { Bench }
import ./model { Table, rounded }
import ./samples { Sketch }
import ./scale { Scale }

// These reach a little beyond the ranges of a Sketch's table.
type Pressure = Int where -105 <= it <= 105
type Point = Int where -55 <= it <= 100
type Distance = Int where -45 <= it <= 45
type Percent = Int where -50 <= it <= 250

// A number is typed as a stored integer, or as an amount that's some tenths of a step above one.
table Spelling | tenths: Int {
  stored       | 0
  exact        | 0
  below_tie    | 4
  tie          | 5
  above_tie    | 6
}

table Move | keys: Str       | rows: Int | columns: Int {
  up       | bench.up        | -1        | 0
  down     | bench.down      | 1         | 0
  left     | bench.left      | 0         | -1
  right    | bench.right     | 0         | 1
  top      | bench.page_up   | -1000     | 0
  bottom   | bench.page_down | 1000      | 0
  first    | bench.home      | 0         | -1000
  last     | bench.end       | 0         | 1000
}

type Action =
  | move(Move)
  | toggle_block
  | drop_block
  | select_all
  | set(Pressure, Spelling)
  | raise
  | lower
  | scale(Percent)
  | smooth_pedal
  | smooth_speed
  | put_back
  | insert_pedal(Point, Spelling)
  | insert_speed(Point, Spelling)
  | remove_pedal
  | remove_speed
  | move_pedal(Distance, Spelling)
  | move_speed(Distance, Spelling)
  | probe(pedal: Point, speed: Point, Spelling)
  | review
  | undo
  | redo

// Single actions seldom add up to a block that's then edited, so half of the turns select one
// first.
type Turn = act(Action) | act_on_block(to_corner: [Move; 2], to_opposite: [Move; 2], Action)

fn Turn.actions(self) -> List<Action> {
  match self {
    :act(action) => [action]
    :act_on_block([a, b], [c, d], action) => [
      :drop_block,
      :move(a),
      :move(b),
      :toggle_block,
      :move(c),
      :move(d),
      action,
    ]
  }
}

fn Spelling.text(self, steps: Int, scale: Scale) -> Text {
  if self is :stored {
    "#{steps}"
  } else {
    "{(scale.step * (10 * steps + @tenths)).div(10, :down)}"
  }
}

fn Spelling.stored_value(self, steps: Int) -> Int {
  if @tenths < 5 { steps } else { steps + 1 }
}

// The plain editor. It only takes its scales from the real table.
data Place { plain: Table, cursor: (Int, Int) = (0, 0), anchor: (Int, Int)? = none }

data Editor {
  pedal: Scale,
  speed: Scale,
  pressure: Scale,
  baseline: Table,
  now: Place,
  past: List<Place> = [],
  future: List<Place> = [],
}

fn Editor.keys_for(self, action: Action) -> Text {
  (plain, (row, column)) = (@now.plain, @now.cursor)
  match action {
    :move(move) => move.keys
    :toggle_block => " "
    :drop_block => bench.escape
    :select_all => "a"
    :set(steps, spelling) => "{spelling.text(steps, @pressure)}\r"
    :raise => ">"
    :lower => "<"
    :scale(percent) => "*{(F64(percent) / 100.0).to_fixed(2)}\r"
    :smooth_pedal => "m"
    :smooth_speed => "M"
    :put_back => "b"
    :insert_pedal(point, spelling) => "i{spelling.text(point, @pedal)}\r"
    :insert_speed(point, spelling) => "I{spelling.text(point, @speed)}\r"
    :remove_pedal => "x"
    :remove_speed => "X"
    :move_pedal(steps, spelling) => "v{spelling.text(plain.pedal[row] + steps, @pedal)}\r"
    :move_speed(steps, spelling) => "V{spelling.text(plain.speed[column] + steps, @speed)}\r"
    :probe(pedal, speed, spelling) =>
      "p{spelling.text(pedal, @pedal)} {spelling.text(speed, @speed)}\r"
    :review => "r"
    :undo => "u"
    :redo => "U"
  }
}

// Returns false if the action should be refused.
fn Editor.act(edit self, action: Action) -> Bool {
  Place { plain, cursor, anchor } = copy @now
  last = (plain.pedal.size - 1, plain.speed.size - 1)
  match action {
    :move(move) => @now.cursor =
      ((cursor.0 + move.rows).clamp(0, last.0), (cursor.1 + move.columns).clamp(0, last.1))
    :toggle_block => @now.anchor = if anchor is none { cursor } else { none }
    :drop_block => @now.anchor = none
    :select_all => (@now.anchor, @now.cursor) = ((0, 0), last)
    :set(steps, spelling) => return @fill((_, _) => spelling.stored_value(steps))
    :raise => return @fill((row, column) => plain.cells[row][column] + 1)
    :lower => return @fill((row, column) => plain.cells[row][column] - 1)
    :scale(percent) =>
      return @fill((row, column) => rounded(plain.cells[row][column] * percent, 100))
    :smooth_pedal =>
      return @fill((row, column) => model.smoothed(plain.pedal, plain.column(column), row))
    :smooth_speed =>
      return @fill((row, column) => model.smoothed(plain.speed, plain.cells[row], column))
    :put_back => {
      baseline = copy @baseline
      if not @fill((row, column) => baseline.response(plain.pedal[row], plain.speed[column])) {
        return false
      }

      if @now.plain != plain and Table { ..@now.plain, is_reviewed: true } == baseline {
        @now.plain.is_reviewed = true
      }
    }
    :insert_pedal(steps, spelling) => {
      (pedal, row) = inserted(plain.pedal, spelling.stored_value(steps), @pedal) else return false
      @go_to(Place { plain: plain.resampled(pedal, plain.speed), cursor: (row, cursor.1) })
    }
    :insert_speed(steps, spelling) => {
      (speed, column) =
        inserted(plain.speed, spelling.stored_value(steps), @speed) else return false
      @go_to(Place { plain: plain.resampled(plain.pedal, speed), cursor: (cursor.0, column) })
    }
    :remove_pedal => {
      (pedal, row) = removed(plain.pedal, cursor.0) else return false
      @go_to(Place { plain: plain.resampled(pedal, plain.speed), cursor: (row, cursor.1) })
    }
    :remove_speed => {
      (speed, column) = removed(plain.speed, cursor.1) else return false
      @go_to(Place { plain: plain.resampled(plain.pedal, speed), cursor: (cursor.0, column) })
    }
    :move_pedal(steps, spelling) => {
      pedal = moved(plain.pedal, cursor.0, spelling.stored_value(steps), @pedal) else return false
      if pedal != plain.pedal {
        @go_to(Place { plain: plain.resampled(pedal, plain.speed), cursor })
      }
    }
    :move_speed(steps, spelling) => {
      speed = moved(plain.speed, cursor.1, spelling.stored_value(steps), @speed) else return false
      if speed != plain.speed {
        @go_to(Place { plain: plain.resampled(plain.pedal, speed), cursor })
      }
    }
    :probe(_, _, _) => return @probed(action) is not none
    :review => {
      if plain.reversals() > 0 { return false }
      @go_to(Place { ..@now, plain: Table { ..plain, is_reviewed: not plain.is_reviewed } })
    }
    :undo => {
      earlier = @past.pop() else return false
      @future.push(replace(edit @now, earlier))
    }
    :redo => {
      later = @future.pop() else return false
      @past.push(replace(edit @now, later))
    }
  }

  true
}

fn Editor.go_to(edit self, take place: Place) {
  @past.push(replace(edit @now, place))
  @future = []
}

fn Editor.fill(edit self, value_at: fn(Int, Int) -> Int?) -> Bool {
  (from, to) = (@now.anchor else @now.cursor, @now.cursor)
  var cells = @now.plain.cells
  for row in min(from.0, to.0)..=max(from.0, to.0) {
    for column in min(from.1, to.1)..=max(from.1, to.1) {
      cells[row][column] = value_at(row, column) else return false
      if not (@pressure.min <= cells[row][column] <= @pressure.max) { return false }
    }
  }

  if cells != @now.plain.cells {
    @go_to(Place { ..@now, plain: Table { ..@now.plain, cells, is_reviewed: false } })
  }

  true
}

// Returns the new points and the new one's index, or none if it should be refused.
fn inserted(points: [Int], point: Int, scale: Scale) -> (List<Int>, Int)? {
  if points.has(point) or not (scale.min <= point <= scale.max) { return none }
  ((points + [point]).sorted(), points.count(other => other < point))
}

// Returns the points that are left and the cursor's index, or none if it should be refused.
fn removed(points: [Int], index: Int) -> (List<Int>, Int)? {
  left = points.filter(point => point != points[index])
  if left.size < 2 { return none }
  (left, left.find_where(point => point > points[index]) else (left.size - 1))
}

// Returns the new points, or none if it should be refused.
fn moved(take points: List<Int>, index: Int, distance: Int, scale: Scale) -> List<Int>? {
  points[index] += distance
  is_rising = points.is_sorted() and Set.of(points).size == points.size
  if is_rising and scale.min <= points[index] <= scale.max { points } else { none }
}

// What the screen should say of the largest rise and fall since an earlier table.
fn Editor.change_lines(self, before: Table) -> List<Text> {
  changes = @now.plain.changes_from(before)
  [("rise", "+", 1), ("fall", "", -1)].map(((name, plus, sign)) => {
    (steps, pedal, speed) = model.largest(changes, sign) else return "Largest {name}: none"
    "Largest {name}: {plus}{@pressure.quantity(steps)} (#{steps})"
      + " at {@pedal.quantity(pedal)}, {@speed.quantity(speed)}"
  })
}

fn put_back_line(before: Table, after: Table) -> Text {
  (was, now) = (before.cells.flat_map(row => row), after.cells.flat_map(row => row))
  match List.filled_by(was.size, at => at).count(at => was[at] != now[at]) {
    0 => "No stored value changed."
    1 => "Put 1 cell back to the baseline."
    count => "Put {count} cells back to the baseline."
  }
}

fn Editor.probed(self, action: Action) -> Int? {
  :probe(pedal, speed, spelling) = action else return none
  @now.plain.response(spelling.stored_value(pedal), spelling.stored_value(speed))
}

type Start = as_drawn | rising | reviewed

test "the keys do what a plain editor does" (sketch: Sketch, start: Start, turns: [Turn; 24]) {
  map = match start {
    :as_drawn => sketch.build()
    :rising => sketch.build_rising()
    :reviewed => samples.reviewed(sketch.build_rising())
  }

  limit = map.pedal.jump_limit
  var real = Bench.new(map, size: (100, 12))
  var editor = Editor {
    pedal: map.pedal.scale,
    speed: map.speed.scale,
    pressure: map.pressure,
    baseline: Table.of(map),
    now: Place { plain: Table.of(map) },
  }

  for action in turns.flat_map(turn => turn.actions()) {
    screen = real.press(editor.keys_for(action))
    before = editor.now.plain
    is_accepted = editor.act(action)
    plain = editor.now.plain
    expect Table.of(real.app.map) == plain
    expect (real.app.cursor.row, real.app.cursor.column) == editor.now.cursor
    expect real.app.anchor.map(corner => (Int(corner.row), Int(corner.column))) == editor.now.anchor
    expect screen.contains("Refused: ") != is_accepted
    if editor.probed(action) is some(pressure) { expect screen.contains(" bar (#{pressure})") }
    if action is :remove_pedal | :remove_speed | :move_pedal(_, _) | :move_speed(_, _)
        and plain != before {
      expect before.reversals() > 0 or plain.reversals() == 0
      for line in editor.change_lines(before) { expect screen.contains(line) }
    }

    if action is :put_back and is_accepted {
      expect screen.contains(put_back_line(before, plain))
      expect screen.contains("It's reviewed, as the baseline is.")
        == (plain.is_reviewed and plain != before)
    }

    title = screen.lines()[0]
    expect title.contains(" {plain.reversals()} reversal")
    expect title.contains(" {plain.steep_jumps(limit.rise, limit.run)} steep jump")
    expect title.contains("REVIEWED") == plain.is_reviewed
    expect title.contains("unsaved") == (plain != Table.of(map))

    if real.app.prompt is not none { _ = real.press(bench.escape) }
    if action is :probe(_, _, _) { _ = real.press(bench.escape) }
  }
}
