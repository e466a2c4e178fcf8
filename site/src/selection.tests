import ./library { Clip }
import ./sound { Limits }
import ./tally { Count }

fn clip(session: Size, sound: Sound) -> Clip { Clip { text: "", part: :animal, session, sound } }

// The last clip is off the top of the pitch chart.
const four_clips = Library {
  sessions: [],
  clips: [
    clip(0, Sound { loudness: 20, pitch: 5 }),
    clip(0, Sound { pitch: 10, speed: 20 }),
    clip(1, Sound { pitch: 11 }),
    clip(1, Sound { pitch: 900 }),
  ],
  prompts: [
    Prompt { game: "Test", clips: [0, 1], plays: 100 },
    Prompt { game: "Test", clips: [2, 0], plays: 20 },
    Prompt { game: "Test", clips: [2, 3], plays: 3 },
  ],
}

const today = four_clips.mix(Limits {})

fn brushed(measure: Measure, low: Int, high: Int) -> Selection {
  var selection = Selection {}
  selection.ranges[Int(measure)] = Range { low, high }
  selection
}

fn selected(selection: Selection, mix: Mix = today) -> List<ClipId> {
  clips = selection.clips(four_clips, mix)
  List.filled_by(four_clips.clips.size, id => ClipId(id)).filter(id => clips.has(id))
}

test "until something is chosen every clip is selected, even one that's off a chart" {
  expect selected(Selection {}) == [0, 1, 2, 3]
}

test "a brush goes by its own measure, and takes in both of its ends" {
  expect selected(brushed(:pitch, 5, 10)) == [0, 1]
  expect selected(brushed(:loudness, 20, 20)) == [0]
  expect selected(brushed(:speed, 20, 20)) == [1]
}

test "a session and a brush narrow each other" {
  expect selected(Selection { session: 1 }) == [2, 3]
  expect selected(Selection { ..brushed(:pitch, 10, 11), session: 1 }) == [2]
}

test "a brush finds a retaken clip where it's drawn, and not where it was recorded" {
  expect selected(brushed(:pitch, 0, 5), mix: today.with_sound(3, Sound {})) == [0, 3]
}

test "a prompt that plays two of the selected clips is counted once" {
  expect tally_with(Selection { session: 0 }.clips(four_clips, today), four_clips.prompts, today)
    == Tally { jarring: Count { prompts: 1, plays: 100 }, smooth: Count { prompts: 1, plays: 20 } }
}
