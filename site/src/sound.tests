const limits = Limits { loudness: 30, pitch: 15, speed: 20 }

test "a gap that's exactly at its limit goes unnoticed" {
  expect limits.judge(house_voice, Sound { loudness: 30, pitch: -15, speed: 20 }) == :smooth
}

test "a gap in pitch or in speed jars, whatever the loudness" {
  expect limits.judge(house_voice, Sound { pitch: 16 }) == :jarring
  expect limits.judge(house_voice, Sound { speed: -21 }) == :jarring
  expect limits.judge(house_voice, Sound { loudness: 90, pitch: 16 }) == :jarring
}

test "a gap in loudness alone is only uneven, however wide it is" {
  expect limits.judge(house_voice, Sound { loudness: each(31, -31, 900) }) == :uneven
}

test "two clips that stray from the house voice together don't clash" {
  expect limits.judge(Sound { pitch: 40, speed: -50 }, Sound { pitch: 45, speed: -40 }) == :smooth
}
