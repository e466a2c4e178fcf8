import ./directions { carry_out }
import ./helpers/small_cases { small_logbook, small_script }
import ./library { Clip, invent }
import ./model
import ./prompts { ClipId, Prompt }
import ./sound { Limits, Sound }
import ./steps { Remedy }

test "an adjustment that fixes nothing by itself still has a prompt to check it in" {
  library = Library {
    sessions: invent(0).sessions,
    clips: [
      Clip { text: "Tap the", part: :find, session: 0, sound: Sound { loudness: -40 } },
      Clip { text: "cow", part: :animal, session: 2, sound: Sound { loudness: 40 } },
    ],
    prompts: [Prompt { game: "Safari", clips: [0, 1], plays: 5 }],
  }

  retakes = Plan(:retake, heard_joins(library.prompts), library.mix(Limits {}))
  expect rows_of(level_sheet(retakes, 0, library, Logbook {})).map(row => row.join("|")) == [
    "1|Tap the|Launch|4.0 dB louder|same pitch|same speed|0|0|Tap the cow (still clashes)|0|1",
    "2|cow|Farm|4.0 dB quieter|same pitch|same speed|1|0|Tap the cow|0|1",
  ]
}

// Each clip says its own number, so a sentence on a sheet can be read back.
fn numbered_library(seed: u32) -> (Library, Limits) {
  (prompts, mix) = small_script(seed)
  clips = List.filled_by(mix.sounds.size, id => Clip {
    text: "{id}",
    part: :number,
    session: 0,
    sound: mix.sounds[id],
  })

  (Library { sessions: invent(0).sessions, clips, prompts }, mix.limits)
}

fn clips_in(sentence: Str) -> List<ClipId> {
  sentence.split(' ').list().filter_map(word => ClipId.of(try word.to_int()))
}

fn rows_of(sheet: Str) -> List<List<Text>> { csv.rows(sheet, ',')[1..] }

test "whoever works down the sheets is warned of just the prompts that still sound wrong" (
  seed: u32,
  cut: u8,
) {
  (library, limits) = numbered_library(seed)
  var mix = library.mix(limits)
  retakes = Plan(:retake, heard_joins(library.prompts), mix)
  count = cut % (retakes.steps.size + 1)
  for (sheet, is_for_actor) in [
    (retake_sheet(retakes, count, library, Logbook {}), true),
    (level_sheet(retakes, count, library, Logbook {}), false),
  ] {
    for row in rows_of(sheet) {
      if row[0] == "Left out" { continue }
      carry_out(edit mix.sounds[clips_in(row[1])[0]], row[3..6].join(", "))
      verdict = model.verdict(clips_in(row[8]), mix)
      sounds_wrong = verdict == :jarring or (verdict == :uneven and not is_for_actor)
      expect row[8].ends_with(" (still clashes)") == sounds_wrong
    }
  }
}

test "each row's prompt is the one that the plain model chooses" (seed: u32) {
  (library, limits) = numbered_library(seed)
  start = library.mix(limits)
  retakes = Plan(:retake, heard_joins(library.prompts), start)
  for (sheet, remedy) in [
    (retake_sheet(retakes, retakes.steps.size, library, Logbook {}), Remedy.retake),
    (level_sheet(retakes, 0, library, Logbook {}), Remedy.level),
  ] {
    list = model.listing(remedy, library.prompts, start)
    var checks = List<(Prompt, Text)>()
    for turn, step in list.steps {
      checks.push(
        model.check_it_in(remedy, step.clip, step.fixes, library.prompts, list.stages[turn + 1])
      )
    }

    end = list.stages[list.steps.size]
    for join in list.leftovers {
      checks.push(model.check_it_in(remedy, join.first, [join], library.prompts, end))
    }

    expect rows_of(sheet).map(row => row[8])
      == checks.map(((prompt, note)) => library.sentence(prompt.clips) + note)
  }
}

test "a studio that starts each row from the take that it names ends up with no uneven join" (
  seed: u32,
  changes: u32,
  cut: u8,
) {
  (library, limits) = numbered_library(seed)
  originals = library.mix(limits)
  var logbook = small_logbook(changes)
  retakes = logbook.retakes(heard_joins(library.prompts), originals)
  count = cut % (retakes.steps.size + 1)
  levels = rows_of(level_sheet(retakes, count, library, logbook))
  for row in rows_of(retake_sheet(retakes, count, library, logbook)) {
    if row[0] is "Left over" | "Left out" {
      expect row[9..] == [""]
      continue
    }

    clip = clips_in(row[1])[0]
    expect row[9..] == ["{logbook.takes_of(clip).in_use}"]
    var sound = logbook.today(originals).sounds[clip]
    carry_out(edit sound, row[3..6].join(", "))
    expect logbook.apply(clip, :log(sound), Moment.epoch())
  }

  var mix = logbook.today(originals)
  for row in levels {
    clip = clips_in(row[1])[0]
    expect row[10..] == ["{logbook.takes_of(clip).in_use}"]
    carry_out(edit mix.sounds[clip], row[3..6].join(", "))
  }

  for heard in model.joins_of(library.prompts) {
    expect model.verdict([heard.join.first, heard.join.second], mix) != :uneven
  }
}
