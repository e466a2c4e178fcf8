import ./axis { axis_of }
import ./plan { Plan }
import ./prompts { heard_joins }
import ./sound { Measure }

test "a seed always gives the same library, and another seed a different one" {
  expect invent(1) == invent(1)
  expect invent(1).clips != invent(2).clips
}

test "the games play every way of filling their patterns" {
  library = invent(1)
  safari = 4 * 24 + 3 * 24
  expect library.prompts.size == safari + 24 * 4 + 4 * 6 * 6 + 2 * 9 * 7 + 2 * 11 + 3 * 4
  expect library.sentence(library.prompts[0].clips) == "Where is the lion"
  expect library.prompts.all(prompt => prompt.plays > 0)
}

test "every clip has words of its own, and is in some prompt" {
  library = invent(1)
  expect Set.of(library.clips.map(clip => clip.text)).size == library.clips.size
  for clip in 0..library.clips.size { expect library.prompts.any(it => it.clips.has(clip)) }
}

test "the bedtime clips are far from the house voice, but never play beside the others" {
  library = invent(each(1..=5))
  retakes = Plan(:retake, heard_joins(library.prompts), library.mix(Limits {})).steps
  expect not retakes.is_empty()
  expect retakes.all(step => library.session_of(step.clip).quirk != :hushed)
}

test "every clip fits on the charts" (seed: u32) {
  var rng = random.new(seed)
  sessions = invent_sessions(edit rng)
  for clip in invent_clips(edit rng, sessions) {
    expect Measure.all.all(measure => clip.sound.get(measure).abs() <= axis_of(measure).reach)
  }
}

test "every library's clips have the same words" (seed: u32) {
  expect invent(seed).clips.map(clip => clip.text) == clip_words
}
