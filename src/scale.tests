const bar = Scale { unit: "bar", step: 0.05, min: 0, max: 4095 }

test "an amount goes to the nearest step, and a tie goes up" {
  expect bar.read("12.5") == 250
  expect bar.read("12.524") == 250 and bar.read("12.525") == 251
  expect bar.read("-0.025") == 0 and bar.read("-0.026") == -1
}

expect bar.read("#250") == 250
expect bar.read(each("", "#", "#1.5", "1,5", "ten", "1 2", "0.00000000001")) is none

test "both ends of the range are allowed, and nothing beyond them" {
  expect bar.checked(0) == 0 and bar.checked(4095) == 4095
  expect bar.checked(-1) fails OutOfRange { value: -1, .. }
  expect bar.checked(4096) fails OutOfRange { value: 4096, .. }
}

expect "{OutOfRange { value: 5000, scale: bar }}"
  == "stored value 5000 is outside 0 to 4095 (0.00 to 204.75 bar)"

test "amounts are written exactly" {
  expect bar.quantity(250) == "12.50 bar" and bar.number(-1) == "-0.05"
  expect Scale { ..bar, step: 20 }.number(3) == "60"
  expect Scale { ..bar, step: 0.0009765625 }.number(1025) == "1.0009765625"
}

test "typing what's shown gives the same stored integer" (step: Step, value: Stored) {
  scale = Scale { ..bar, step }
  is_typable = (i128(value) * step.units).abs() <= Int.max_value()
  if is_typable { expect scale.read(scale.number(value)) == i128(value) }
}
