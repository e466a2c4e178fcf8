import ./library { Clip, invent }
import ./sound { Limits, Sound }

test "an adjustment that fixes nothing by itself still has a prompt to check it in" {
  library = Library {
    sessions: invent(0).sessions,
    clips: [
      Clip { text: "Tap the", part: :find, session: 0, sound: Sound { loudness: -40 } },
      Clip { text: "cow", part: :animal, session: 2, sound: Sound { loudness: 40 } },
    ],
    prompts: [Prompt { game: "Safari", clips: [0, 1], plays: 5 }],
  }

  retakes = Plan(:retake, heard_joins(library.prompts), library.mix(Limits {}))
  expect csv.rows(level_sheet(retakes, 0, library), ',').map(row => row.join("|"))[1..] == [
    "1|Tap the|Launch|4.0 dB louder|same pitch|same speed|0|0|Tap the cow|0",
    "2|cow|Farm|4.0 dB quieter|same pitch|same speed|1|0|Tap the cow|0",
  ]
}
