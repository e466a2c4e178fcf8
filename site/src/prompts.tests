fn prompt(clips: List<ClipId>, plays: u32 = 1) -> Prompt { Prompt { game: "Test", clips, plays } }

// The pitch climbs in steps that are each within the limit, and the last clip is loud.
const stairs = Mix {
  sounds: [Sound {}, Sound { pitch: 10 }, Sound { pitch: 20 }, Sound { loudness: 50 }],
  limits: Limits { loudness: 30, pitch: 15, speed: 20 },
}

test "clips in one prompt clash only if they play next to each other" {
  expect stairs.judge_prompt(prompt([0, 1, 2])) == :smooth
  expect stairs.judge_prompt(prompt([1, 0, 2])) == :jarring
}

test "a prompt is as bad as its worst join, wherever that comes" {
  expect stairs.judge_prompt(prompt([3, 0, 1])) == :uneven
  expect stairs.judge_prompt(prompt([3, 0, 2])) == :jarring
  expect stairs.judge_prompt(prompt([2, 0, 3])) == :jarring
}

test "a prompt with one clip, or none, has no joins" {
  expect heard_joins([prompt([]), prompt([2])]).size == 0
  expect stairs.judge_prompt(prompt([2])) == :smooth
}

test "a join is heard each time that any prompt plays it" {
  heard = heard_joins([prompt([0, 1, 2], plays: 100), prompt([0, 1, 0, 1], plays: 7)])
  expect heard.size == 3
  expect heard.get(Join { first: 0, second: 1 }) == 114
  expect heard.get(Join { first: 1, second: 2 }) == 100
  expect heard.get(Join { first: 1, second: 0 }) == 7
}
