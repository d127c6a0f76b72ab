// The state of the editor, and what the user can do to it. There are no ports here.
part app_outcomes

import ./axis { Axis }
import ./baseline { Baseline }
import ./block { Block, Cell }
import ./calibration { Calibration, Direction }
import ./consent { Loss }
import ./differences
import ./edits { Change }
import ./flags
import ./insertion
import ./report
import ./respacing
import ./response { Position }
import ./response_change
import ./reverting
import ./saved_files { SavedFile }
import ./scale { Amount, Scale, Stored }

pub type Question = pressure | factor | new_point(Direction) | new_place(Direction) | probe_position

pub data Prompt { question: Question, text: Text }

// `agreed` has the files that the user has said yes to replacing, since they pressed s.
pub data SaveRequest { agreed: List<SavedFile> = [] }
pub type Dialog = help | confirm_quit | confirm_overwrite(Loss, SaveRequest)

// What's known of the folder's files. They can only be relied on in the first case.
type SaveState =
  | settled(Frozen<Calibration>)  // This table was opened or saved, and needs no saving.
  | stale_report                  // The table was opened without a report that's up to date.
  | held_back                     // The last save only asked a question, or was refused.
  | failed                        // The last save failed, and may have been partly done.

// The outcome of the last key.
pub type Notice = done(Text) | refused(Text) | warning(Text)

// A reason to refuse what was typed, before it gets as far as the table.
data BadInput { reason: Text }

BadInput is Shown {
  fn text(self) -> Text { @reason }
}

// A table to go back to, with a selection that fits it.
pub data Snapshot { map: Frozen<Calibration>, cursor: Cell, anchor: Cell? }

pub type App {
  // Every key copies the App, so tables are shared.
  pub readonly baseline: Frozen<Baseline>,
  pub readonly map: Frozen<Calibration>,
  save_state: SaveState,
  pub readonly cursor: Cell = Cell { row: 0, column: 0 },
  // The corner of the selected block that's opposite the cursor.
  pub readonly anchor: Cell? = none,
  // The position in the list of flags of the one that was visited last.
  visited_flag: Size? = none,
  // While the probe is out, the arrows move it and not the cursor.
  pub probe: Position? = none,
  pub prompt: Prompt? = none,
  pub dialog: Dialog? = none,
  // main carries this out, before the next key is read.
  pub save_request: SaveRequest? = none,
  // The lines of the report, while it's on the screen.
  pub shown_report: Frozen<List<Text>>? = none,
  // How many of its columns have been scrolled off to the left.
  pub readonly report_column: Size = 0,
  pub readonly notice: Notice? = none,
  pub readonly past: List<Snapshot> = [],
  pub readonly future: List<Snapshot> = [],
}
  // A refusal leaves the table exactly as it was, and all that undo and redo would bring back.
  claim every pub method {
    if @notice is some(:refused(_)) and @notice != old @notice {
      (@map, @past, @future) == (old @map, old @past, old @future)
    }
  }
  // Nothing else puts the review mark on, or keeps it on a table that has changed.
  claim every pub method except [toggle_review, put_back, undo, redo] {
    if @map.is_reviewed { @map == old @map }
  }
  // Every change can be undone.
  claim every pub method except [undo, redo] {
    (@map, @past, @future) == (old @map, old @past, old @future)
      or (@future.is_empty()
        and @past
          == old @past + [Snapshot { map: old @map, cursor: old @cursor, anchor: old @anchor }])
  }

pub fn App.new(
  take baseline: Baseline,
  take map: Calibration,
  is_report_stale: Bool = false,
) -> App {
  opened = Frozen.of(map)
  save_state: SaveState = if is_report_stale { :stale_report } else { :settled(opened) }
  App { baseline: Frozen.of(baseline), map: opened, save_state }
}

pub fn App.needs_saving(self) -> Bool {
  match @save_state {
    :settled(map) => map != @map
    :stale_report | :held_back | :failed => true
  }
}

// A table can need saving for its files' sake alone. If it has never been edited, it's still the
// one that was opened, so there's no work to lose.
pub fn App.has_work_to_rescue(self) -> Bool {
  was_edited = not (@past.is_empty() and @future.is_empty())
  was_edited and @needs_saving()
}

pub fn App.save_succeeded(edit self) {
  @save_state = :settled(@map)
  @notice = :done("Saved table.json and report.txt.")
}

pub fn App.save_needs_consent(edit self, loss: Loss, take request: SaveRequest) {
  @save_state = :held_back
  @dialog = :confirm_overwrite(loss, request)
}

pub fn App.save_was_refused(edit self, reason: Str) {
  @save_state = :held_back
  @notice = :warning("Not saved: {reason}")
}

pub fn App.save_failed(edit self, reason: Str, is_report_missing: Bool) {
  @save_state = :failed
  loss = if is_report_missing { "\nreport.txt is missing." } else { "" }
  @notice = :warning("Not saved: {reason}{loss}")
}

// The cells that an edit applies to.
pub fn App.selection(self) -> Block {
  claim result.has(@cursor.row, @cursor.column)
  claim if @anchor is some(corner) {
    result == Block.between(@cursor, corner)
  } else {
    result.top == result.bottom and result.left == result.right
  }

  Block.between(@anchor else @cursor, @cursor)
}

// The cursor stops at the table's edges.
pub fn App.move_by(edit self, rows: Int, columns: Int) {
  @cursor = Cell {
    row: (@cursor.row + rows).clamp(0, @map.pedal.size() - 1),
    column: (@cursor.column + columns).clamp(0, @map.speed.size() - 1),
  }
}

pub fn App.toggle_block(edit self) {
  @anchor = if @anchor is none { @cursor } else { none }
}

pub fn App.drop_block(edit self) { @anchor = none }

pub fn App.select_all(edit self) {
  @anchor = Cell { row: 0, column: 0 }
  @cursor = Cell { row: @map.pedal.size() - 1, column: @map.speed.size() - 1 }
}

// Goes to the flag after the one at the cursor, or else to the first.
pub fn App.next_flag(edit self) {
  found = flags.find(@map)
  if found.is_empty() {
    @notice = :done("Nothing is flagged.")
    return
  }

  index = if @flag_at_cursor(found) is some(current) { (current + 1) % found.size } else { 0 }
  (@cursor, @anchor, @visited_flag) = (found[index].cell, none, index)
}

// A cell can have several flags, and then this prefers the one that was visited.
pub fn App.flag_at_cursor(self, found: [flags.Flag]) -> Size? {
  if @visited_flag is some(index) and found.get(index)?.cell == @cursor { return index }
  found.find_where(flag => flag.cell == @cursor)
}

// Steep jumps don't prevent a review, so the notice points them out.
pub fn App.toggle_review(edit self) {
  claim @map.has_same_values(old @map)
  claim @map.is_reviewed == (not (old @map).is_reviewed and @map.can_be_reviewed())
  claim (@notice is some(:refused(_))) == not @map.can_be_reviewed()

  var map = @map.value
  if map.is_reviewed {
    map.clear_review()
    @notice = :done("The review mark is removed.")
  } else {
    map.mark_reviewed() catch e { return @refuse("{e}") }
    @notice = :done("Marked as reviewed, with {flags.summary(flags.find(map))}.")
  }

  @commit(map)
}

const nothing_changed = "No stored value changed."

pub fn App.change(edit self, change: Change) {
  claim @has_outcome(old self, after_change(old @map, (old self).selection(), change))

  @try_change(change) catch e { @refuse("{e}") }
}

fn App.try_change(edit self, change: Change) {
  claim if after_change(old @map, (old self).selection(), change) is some(wanted) {
    succeeds and @has_accepted(old self, wanted)
  } else {
    fails and self == old self
  }

  claim @has_tables_of(old self) or (@is_one_step_after(old self) and not @map.is_reviewed)

  changed = edits.apply(@map, @selection(), change)

  // This keeps the review mark, and leaves nothing to undo.
  if changed.cells == @map.cells {
    @notice = :done(nothing_changed)
    return
  }

  cells = @selection().size().with_noun("cell", "cells")
  what = match change {
    :set(value) => "Set {cells} to {changed.pressure.both(Int(value))}"
    :add(steps) => "{if steps > 0 { "Raised" } else { "Lowered" }} {cells} by {changed.pressure.quantity(steps.abs())}"
    :multiply(factor) => "Scaled {cells} by {factor.text().without_trailing_zeros()}"
    :smooth(direction) => "Smoothed {cells} along the {direction.name} axis"
  }

  @commit_edit(changed, what)
}

pub fn App.put_back(edit self) {
  claim @has_outcome(
    old self,
    after_putting_back(old @map, old @baseline.map, (old self).selection()),
  )
  claim (@cursor, @anchor, @baseline) == (old @cursor, old @anchor, old @baseline)
  claim if @map == old @map { @has_tables_of(old self) }

  // The only mark that this can put on is the baseline's, with every value that was reviewed.
  claim if @map.is_reviewed { @map == old @map or @map.value == old @baseline.map }

  reverted = reverting.put_back(@map, @baseline.map, @selection()) catch e { return @refuse("{e}") }
  count = reverting.count_changed(@map, reverted)

  // This keeps the review mark, and leaves nothing to undo.
  if count == 0 {
    @notice = :done(nothing_changed)
    return
  }

  what = "Put {count.with_noun("cell", "cells")} back to the baseline"
  if @baseline.map.is_reviewed and reverting.is_all_back(reverted, @baseline.map) {
    @notice = :done("{what}. It's reviewed, as the baseline is.")
    @commit(@baseline.map)
  } else if @baseline.map.is_reviewed
      and differences.differing_cells(@baseline.map, reverted).is_empty() {
    // No cell differs, so the user would expect the mark to be back.
    why = "The baseline's review doesn't cover it, since their axes differ."
    @commit_edit(reverted, what, [why])
  } else {
    @commit_edit(reverted, what)
  }
}

pub fn App.remove_point(edit self, direction: Direction) {
  claim @has_outcome(old self, after_removal(old @map, old @cursor, direction))

  (side, index) = (@map.axis(direction), @cursor.index(direction))
  what = "Removed the {direction.name} point {side.scale.both(side.points[index])}"
  smaller = respacing.remove_point(@map, direction, index) catch e { return @refuse("{e}") }
  @commit_respacing(smaller, what)

  // The cursor is now on the next point. If there's none, this brings it back to the last.
  @move_by(0, 0)
}

fn App.move_point(edit self, direction: Direction, to: Stored) {
  claim if after_move(old @map, old @cursor, direction, to) is some(wanted) {
    succeeds and @has_accepted(old self, wanted)
  } else {
    fails and self == old self
  }

  claim @has_tables_of(old self) or (@is_one_step_after(old self) and not @map.is_reviewed)

  (side, index) = (@map.axis(direction), @cursor.index(direction))

  // This keeps the review mark, and leaves nothing to undo.
  if to == side.points[index] {
    @notice = :done("The point is already at {side.scale.both(to)}, so nothing changed.")
    return
  }

  what = "Moved the {direction.name} point from {side.label(index)} to {side.scale.both(to)}"
  @commit_respacing(respacing.move_point(@map, direction, index, to), what)
}

fn App.commit_respacing(edit self, take map: Calibration, what: Str) {
  claim @map.value == old map and @notice is some(:done(_)) and @is_one_step_after(old self)

  details = response_change.lines(@map, map)
  @commit_edit(map, what, details)
  @anchor = none
}

fn App.commit_edit(edit self, take map: Calibration, what: Str, details: [Text] = []) {
  claim @map.value == old map and @notice is some(:done(_)) and @is_one_step_after(old self)

  summary = if @map.is_reviewed { "{what}. It needs a new review." } else { "{what}." }
  @notice = :done(([summary] + details).join("\n"))
  @commit(map)
}

fn App.commit(edit self, take map: Calibration) {
  @past.push(@snapshot())
  @future.clear()
  @map = Frozen.of(map)
}

fn App.snapshot(self) -> Snapshot { Snapshot { map: @map, cursor: @cursor, anchor: @anchor } }

fn App.restore(edit self, take snapshot: Snapshot) {
  (@map, @cursor, @anchor) = (snapshot.map, snapshot.cursor, snapshot.anchor)
}

pub fn App.undo(edit self) {
  claim if (old @past).is_empty() {
    @has_tables_of(old self)
  } else {
    @past + [@snapshot()] == old @past and @future == old @future + [(old self).snapshot()]
  }

  earlier = @past.pop() else return @refuse("there's nothing to undo")
  @future.push(@snapshot())
  @restore(earlier)
}

pub fn App.redo(edit self) {
  claim if (old @future).is_empty() {
    @has_tables_of(old self)
  } else {
    @future + [@snapshot()] == old @future and @past == old @past + [(old self).snapshot()]
  }

  later = @future.pop() else return @refuse("there's nothing to redo")
  @past.push(@snapshot())
  @restore(later)
}

pub fn App.set_notice(edit self, take notice: Notice?) { @notice = notice }

fn App.refuse(edit self, take reason: Text) { @notice = :refused(reason) }

pub fn App.show_report(edit self) {
  @shown_report = Frozen.of(report.text(@baseline, @map).lines().map(line => "{line}"))
  @report_column = 0
}

const report_stride = 16

// Scrolling stops while the widest line is still in sight.
pub fn App.scroll_report(edit self, strides: Int) {
  lines = @shown_report else return
  widest = lines.map(line => line.size).max() else 0
  @report_column =
    (@report_column + strides * report_stride).clamp(0, max(widest - report_stride, 0))
}

// Where the user is looking: at the probe, or else at the cursor.
pub fn App.focus(self) -> Position { @probe else response.cell_position(@map, @cursor) }

pub fn App.start_probe(edit self) { @probe = @focus() }

// Moves by single steps if `is_fine`, and otherwise by about a fiftieth of the axis. The probe
// stops at the table's edges.
pub fn App.move_probe(edit self, down: Int, right: Int, is_fine: Bool) {
  from = @focus()
  @probe = Position {
    pedal: moved(@map.pedal, from.pedal, down, is_fine),
    speed: moved(@map.speed, from.speed, right, is_fine),
  }
}

fn moved(axis: Axis, from: Stored, strides: Int, is_fine: Bool) -> Stored {
  stride = if is_fine { 1 } else { (axis.last() - axis.first()).ceil_div(50) }
  (from + strides * stride).clamp(axis.first(), axis.last())
}

pub fn App.ask(edit self, question: Question, text: Str = "") {
  @prompt = Prompt { question, text }
}

// If the answer is refused, the prompt stays open so that it can be corrected.
pub fn App.submit(edit self) {
  claim if old @prompt is some(asked) {
    outcome =
      after_answer(old @map, (old self).selection(), old @cursor, asked.question, asked.text.trim())
    @has_outcome(old self, outcome) and (@prompt is none) == (outcome is not none)
  }

  claim if old @prompt is some(asked) and asked.question is :probe_position and @prompt is none {
    @probe == position_typed(old @map, asked.text.trim())
  }

  prompt = (copy @prompt) else return
  @answer(prompt.question, prompt.text.trim()) catch e { return @refuse("{e}") }
  @prompt = none
}

fn App.answer(edit self, question: Question, text: Str) {
  claim if after_answer(old @map, (old self).selection(), old @cursor, question, text)
      is some(wanted) {
    succeeds and @has_accepted(old self, wanted)
  } else {
    fails and self == old self
  }

  claim @has_tables_of(old self) or (@is_one_step_after(old self) and not @map.is_reviewed)
  claim if succeeds and question is :probe_position { @probe == position_typed(old @map, text) }

  match question {
    :pressure => @try_change(:set(steps_typed(@map.pressure, text)))
    :factor => {
      factor = Amount.read(text) else fail BadInput {
        reason: "expected a factor such as 1.05 (8 digits and 10 places at most)",
      }

      @try_change(:multiply(factor))
    }
    :new_point(direction) => {
      side = @map.axis(direction)
      point = stored_typed(side.scale, text)
      index = side.place_for(point)
      what = "Inserted a {direction.line_name} at {side.scale.both(point)}"
      @commit_edit(insertion.add_point(@map, direction, point), what)
      (@cursor, @anchor) = (@cursor.with_index(direction, index), none)
    }
    :new_place(direction) => @move_point(direction, stored_typed(@map.axis(direction).scale, text))
    :probe_position => {
      [pedal, speed] = text.words().list() else fail BadInput {
        reason: "type the pedal travel and the speed, with a space between them",
      }

      @probe = Position {
        pedal: position_on(@map.pedal, pedal),
        speed: position_on(@map.speed, speed),
      }
    }
  }
}

fn steps_typed(scale: Scale, text: Str) -> i128 {
  scale.read(text) else fail BadInput {
    reason: "expected a number such as 12.5 (8 digits and 10 places at most), or #250",
  }
}

fn stored_typed(scale: Scale, text: Str) -> Stored {
  claim if value_typed(scale, text) is some(value) { succeeds and result == value } else { fails }

  scale.checked(steps_typed(scale, text))
}

fn position_on(axis: Axis, text: Str) -> Stored {
  position = steps_typed(axis.scale, text)
  if not axis.covers(position) {
    fail BadInput {
      reason: "the table only covers {axis.label(0)} to {axis.label(axis.size() - 1)}",
    }
  }

  Int(position)
}
