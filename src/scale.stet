// How the controller stores a quantity: as a whole number of steps, within a range.
import json { Json }

// Covers every signed and unsigned integer type of up to 32 bits.
pub type Stored = Int where -(1 << 31) <= it < 1 << 32, "must fit in 32 bits"

// A number as a person writes it. Ten places are enough for a step of 1/1024.
pub type Amount = Decimal(10)
pub type Step = Amount where it > 0, "must be above 0"

pub type Unit = Text where is_printable(it), "can't have control characters"

pub data Scale { unit: Unit, step: Step, min: Stored, max: Stored }
  where min <= max, "min is above max"

pub Scale is Json

pub data OutOfRange { value: i128, scale: Scale }

OutOfRange is Shown {
  fn text(self) -> Text {
    "stored value {@value} is outside {@scale.min} to {@scale.max}"
      + " ({@scale.number(@scale.min)} to {@scale.quantity(@scale.max)})"
  }
}

fn is_printable(text: Str) -> Bool { not text.char_list().any(char => char.is_unsafe_to_print()) }

// Says that `rounded` is the integer nearest to a fraction, or the higher one at a tie.
pub spec fn is_nearest(rounded: Int, numerator: Int, denominator: Int) -> Bool {
  (2 * rounded - 1) * denominator <= 2 * numerator < (2 * rounded + 1) * denominator
}

// All of the editor's rounding is done here.
pub fn nearest(numerator: i128, denominator: i128) -> i128 {
  require denominator > 0
  claim is_nearest(result, numerator, denominator)

  (2 * numerator + denominator).floor_div(2 * denominator)
}

pub proof fn rounding_keeps_bounds(
  rounded: Int,
  numerator: Int,
  denominator: Int,
  low: Int,
  high: Int,
) {
  require denominator > 0, is_nearest(rounded, numerator, denominator)
  require low * denominator <= numerator <= high * denominator
  claim low <= rounded <= high
}

pub fn Scale.holds(self, value: i128) -> Bool { @min <= value <= @max }

// Refuses a value that the controller can't store.
pub fn Scale.checked(self, value: i128) -> Stored {
  claim succeeds == (@min <= value <= @max)
  claim if succeeds { result == value }

  if not @holds(value) { fail OutOfRange { value, scale: self } }
  Int(value)
}

// Rounds an amount to a whole number of steps, which may be out of range.
pub fn Scale.steps_in(self, amount: Amount) -> i128 {
  claim is_nearest(result, amount.units, @step.units)

  nearest(amount.units, @step.units)
}

// Reads an amount in this scale's unit, such as 12.5, or a stored integer, such as #250.
pub fn Scale.read(self, text: Str) -> i128? {
  claim if text.strip_prefix("#") is some(digits) {
    if digits.to_int() is some(stored) { result == i128(stored) } else { result is none }
  } else if Amount.read(text) is some(amount) {
    result is some(steps) and is_nearest(steps, amount.units, @step.units)
  } else {
    result is none
  }

  if text.strip_prefix("#") is some(digits) { return i128(try digits.to_int()) }
  @steps_in(try Amount.read(text))
}

// Writes the exact amount that some steps come to, with as many places as the step has.
pub fn Scale.number(self, steps: Int) -> Text {
  var step = @step.units, places = Amount.places
  while places > 0 and step % 10 == 0 { (step, places) = (step / 10, places - 1) }

  digits = (i128(steps) * step).abs().text().pad_start(places + 1, '0')
  point = digits.size - places
  sign = if steps < 0 { "-" } else { "" }
  if places == 0 { "{sign}{digits}" } else { "{sign}{digits[..point]}.{digits[point..]}" }
}

pub fn Scale.quantity(self, steps: Int) -> Text { "{@number(steps)} {@unit}" }

// Writes a value both ways that it can be typed, as in "12.50 bar (#250)".
pub fn Scale.both(self, value: Stored) -> Text { "{@quantity(value)} (#{value})" }

// Writes how far apart two values are, as in "+2.50 bar (#50)" or "-0.95 bar (#-19)".
pub fn Scale.difference(self, steps: Int) -> Text {
  "{if steps > 0 { "+" } else { "" }}{@quantity(steps)} (#{steps})"
}
