import ./prompts { heard_joins }
import ./sound { Limits, Sound }

const mix = Mix {
  sounds: [Sound {}, Sound { pitch: 40 }, Sound { loudness: 60 }],
  limits: Limits {},
}

test "a prompt with two clashes counts once, as the worse of them" {
  tally = Tally(
    [
      Prompt { game: "Test", clips: [1, 0, 2], plays: 100 },
      Prompt { game: "Test", clips: [0, 1, 0], plays: 20 },
      Prompt { game: "Test", clips: [0, 2], plays: 3 },
      Prompt { game: "Test", clips: [1], plays: 4000 },
    ],
    mix,
  )

  expect tally.get(:jarring) == Count { prompts: 2, plays: 120 }
  expect tally.get(:uneven) == Count { prompts: 1, plays: 3 }
  expect tally.get(:smooth) == Count { prompts: 1, plays: 4000 }
  expect tally.total() == Count { prompts: 4, plays: 4123 }
}

test "the headline counts a shared join once, and passes over prompts that don't jar" {
  prompts = [
    Prompt { game: "Test", clips: [0, 2], plays: 900 },
    Prompt { game: "Test", clips: [0, 1], plays: 5 },
    Prompt { game: "Test", clips: [0, 1, 0], plays: 20 },
  ]

  expect Verdict.all.map(verdict => count_joins(verdict, heard_joins(prompts), mix)) == [2, 1, 0]
  expect most_heard_jarring(prompts, mix) == prompts[2]
  expect most_heard_jarring(prompts[..1], mix) is none
}
