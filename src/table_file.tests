import ./samples

const example: [u8] = embed "../examples/baseline.json"

// Says why the example is refused after one piece of it is replaced.
fn refusal(piece: Str, replacement: Str) -> Text {
  _ = decode(example.replace(piece, replacement)) catch e { return e.reason }
  "accepted"
}

test "the example is written back as it was" { expect encode(decode(example).map) == example }

test "a table reads back as it was written" (sketch: samples.Sketch, pressure: Scale) {
  map = sketch.build()
  expect decode(encode(map)).map == map

  cells = map.cells.map(row => row.map(cell => if cell < 0 { pressure.min } else { pressure.max }))
  extreme = Calibration.new(map.pedal, map.speed, pressure, cells)
  expect decode(encode(extreme)).map == extreme
}

test "a file that breaks a rule is refused, with the reason" {
  expect refusal("50, 100", "50, 50") == "pedal: points must increase strictly, but 50 follows 50"
  expect refusal("240, 400", "240, 512")
    == "speed: stored value 512 is outside 0 to 511 (0.0 to 255.5 km/h)"
  expect refusal("3200", "4096")
    == "cells: stored value 4096 is outside 0 to 4095 (0.00 to 204.75 bar)"
  expect refusal(", 3200", "") == "cells: the axes call for 8 rows of 5 cells"
  expect refusal("3200", "3200.5").contains("cells[7][4]")
  expect refusal("0.05", "0").contains("must be above 0")
  expect refusal(`"min": 0`, `"min": 5000`).contains("min is above max")
  expect refusal(`"run": 10`, `"run": 0`).contains("run must be above 0")
  expect refusal("bar", `\u001b[2J`).contains("control characters")
}

test "each axis's room is saved" (pedal: MaxPoints?, speed: MaxPoints?) {
  map = samples.with_room(samples.small(), pedal, speed)
  expect decode(encode(map)).map == map
}

test "max_points is a whole number of at least 2, and nothing else" {
  expect refusal(`"points"`, `"max_points": 2, "points"`) == "accepted"
  wrong = each("1", "0", "-8", "2.5", "8.0", `"8"`, "null", "true", "[8]")
  expect refusal(`"points"`, "\"max_points\": {wrong}, \"points\"")
    .starts_with("pedal.max_points: ")
}

test "a field that saving would lose is refused" {
  expect refusal(`"cells"`, `"note": 1, "cells"`).contains("note")
}

test "a damaged file is refused, or holds a table that can be saved" (at: u16, byte: u8) {
  var damaged = copy example
  damaged[Int(at) % example.size] = byte
  Decoded { map, .. } = decode(damaged) catch _ { return }
  expect decode(encode(map)).map == map
}

// An unreviewed table's file, marked and sealed as README.md describes.
fn sealed(file: [u8]) -> List<u8> {
  file.replace("false", "true,\n  \"review_seal\": \"{digest_of(file)}\"")
}

test "the review mark is kept, but a file can't claim one for a table with a reversal" {
  reviewed = sealed(example)
  expect decode(reviewed).map.is_reviewed and encode(decode(reviewed).map) == reviewed
  expect decode(sealed(example.replace("3200", "2439"))) fails Invalid {
    reason: "reviewed: pressure falls with more pedal at 80.0 mm, 200.0 km/h, so this can't be marked as reviewed",
  }
}

test "a file beyond its room opens, unless it has a mark that counts" {
  over = encode(samples.with_room(samples.small(), pedal: none, speed: 2))
  expect decode(over.replace("false", "true")).dropped_mark == :no_seal
  expect decode(sealed(over)) fails Invalid {
    reason: "reviewed: 3 speed points, room for 2, so this can't be marked as reviewed",
  }
}

test "seals that have been saved still match" {
  expect seal_of(decode(example).map)
    == "4f94960b178757c9be503b7acf8a7700d91ae43282e4a6451ba61bade7426038"
}

test "the seal covers a room that's changed, taken away or added" {
  var map = samples.with_room(samples.small(), pedal: 8, speed: none)
  map.mark_reviewed()
  expect decode(encode(map)).map == map

  (piece, replacement) = each(
    (`"max_points": 8`, `"max_points": 9`),
    (",\n    \"max_points\": 8", ""),
    (`"rise": 2, "run": 1}`, `"rise": 2, "run": 1}, "max_points": 8`),
  )
  expect decode(encode(map).replace(piece, replacement)).dropped_mark == :wrong_seal
}

test "a mark with no seal or the wrong one is dropped, even from a table with a reversal" {
  plain = example.replace("3200", each("3200", "2439"))
  (mark, why) = each(
    ("true", DroppedMark.no_seal),
    (`true, "review_seal": null`, DroppedMark.no_seal),
    (`true, "review_seal": ""`, DroppedMark.wrong_seal),
    (`true, "review_seal": "4f94960b"`, DroppedMark.wrong_seal),
  )
  expect decode(plain.replace("false", mark))
    == Decoded { map: decode(plain).map, dropped_mark: why }
}

test "a seal alone isn't a mark" {
  unmarked = sealed(example).replace(`"reviewed": true,`, each(`"reviewed": false,`, ""))
  expect decode(unmarked) == decode(example)
}

test "the seal doesn't depend on how a value is spelled" {
  (piece, replacement) = each(("0.05", "5e-2"), ("[0,", "[-0,"), (`"bar"`, `"\u0062ar"`))
  expect decode(sealed(example).replace(piece, replacement)).map.is_reviewed
}
