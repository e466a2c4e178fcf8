import ./sound { Limits, Sound }

test "a prompt with two clashes counts once, as the worse of them" {
  mix = Mix { sounds: [Sound {}, Sound { pitch: 40 }, Sound { loudness: 60 }], limits: Limits {} }
  tally = Tally(
    [
      Prompt { game: "Test", clips: [1, 0, 2], plays: 100 },
      Prompt { game: "Test", clips: [0, 1, 0], plays: 20 },
      Prompt { game: "Test", clips: [0, 2], plays: 3 },
      Prompt { game: "Test", clips: [1], plays: 4000 },
    ],
    mix,
  )

  expect tally.get(:jarring) == Count { prompts: 2, plays: 120 }
  expect tally.get(:uneven) == Count { prompts: 1, plays: 3 }
  expect tally.total() == Count { prompts: 4, plays: 4123 }
}
