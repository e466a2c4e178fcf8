test "every value on a chart reads back as it's written, and the next one out doesn't" {
  axis = axis_of(each(Measure.loudness, Measure.pitch, Measure.speed))
  for value in -axis.reach..=axis.reach { expect axis.value_of(axis.signed(value)) == value }
  expect axis.value_of(axis.signed(axis.reach + 1)) is none
  expect axis.value_of(axis.signed(-axis.reach - 1)) is none
}

test "a number may be typed in any of the usual ways" {
  (typed, tenths) = each(
    ("8", 80),
    ("−8", -80),
    ("-0.3", -3),
    ("+4.0", 40),
    ("-0", 0),
    (" 1.2 ", 12),
    ("-.5", -5),
    ("1.50", 15),
    ("02", 20),
  )

  expect axis_of(:loudness).value_of(typed) == tenths
}

test "anything else is refused" {
  typed = each(
    "",
    " ",
    "loud",
    "8.1",
    "1.25",
    "1.205",
    "+",
    "−",
    ".",
    "-.",
    "1.",
    "+-1",
    "-+1",
    "--1",
    "- 1",
    "1.-2",
    "1.2.0",
    "1,5",
    "1e0",
    "1 dB",
    "1.é",
    "٣",
    "99999999999999999999",
  )

  expect axis_of(:loudness).value_of(typed) is none
}

test "a speed is a whole number" {
  speed = axis_of(:speed)
  expect speed.value_of("-50") == -50 and speed.value_of("2.0") == 2
  expect speed.value_of("2.5") is none and speed.value_of("51") is none
}

test "whatever is read is the number that was typed" (keys: List<u8>, measure: Measure) {
  typed = keys[..min(keys.size, 5)].map(key => ["0", "1", "5", ".", "-", "+"][key % 6]).join("")
  axis = axis_of(measure)
  if axis.value_of(typed) is some(value) {
    expect typed.to_float() == F64(value) / if axis.is_in_tenths { 10.0 } else { 1.0 }
  }
}
