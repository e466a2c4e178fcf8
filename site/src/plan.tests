import random
import ./prompts { Prompt, heard_joins }
import ./sound { Limits }

const limits = Limits { loudness: 30, pitch: 15, speed: 20 }

fn pitched(pitches: [Int]) -> Mix {
  Mix { sounds: pitches.map(pitch => Sound { pitch }), limits }
}

fn join(first: ClipId, second: ClipId) -> Join { Join { first, second } }

fn heard_once(joins: [Join]) -> Map<Join, Int> { Map.of(joins, it => (it, 1)) }

test "one stray question is retaken, and not the three names that follow it" {
  joins: List<Join> = [join(0, 1), join(0, 2), join(0, 3)]
  steps = plan(:retake, heard_once(joins), pitched([30, 1, -2, 3]))
  expect steps == [Step { clip: 0, fixes: joins, opens: [] }]
}

test "a good question isn't retaken, though it's in the most jarring joins" {
  steps = plan(:retake, heard_once([join(0, 1), join(0, 2), join(0, 3)]), pitched([1, 30, 30, -30]))
  expect steps.map(step => step.clip) == [1, 2, 3]
}

test "a join that either clip could fix goes to the first, and the other drops down the list" {
  // Clip 1 starts with two joins to fix, as clip 2 does, but clip 0 takes one of them.
  joins = [join(0, 1), join(0, 3), join(0, 4), join(1, 5), join(2, 6), join(2, 7)]
  steps = plan(:retake, heard_once(joins), pitched([12, -12, 30, -8, -8, 8, 0, 0]))
  expect steps.map(step => (step.clip, step.fixes.size)) == [(0, 3), (2, 2), (1, 1)]
}

test "more joins beat more plays, and plays settle a tie" {
  var heard = heard_once([join(1, 0), join(2, 0), join(3, 0), join(0, 3)])
  heard[join(2, 0)] = 5000
  expect plan(:retake, heard, pitched([0, 30, 30, 30])).map(step => step.clip) == [3, 2, 1]
}

test "a clip that strayed with its neighbor opens a join, which a later retake fixes" {
  steps = plan(:retake, heard_once([join(0, 1), join(0, 2)]), pitched([30, 0, 32]))
  expect steps == [
    Step { clip: 0, fixes: [join(0, 1)], opens: [join(0, 2)] },
    Step { clip: 2, fixes: [join(0, 2)], opens: [] },
  ]
}

test "a join that needs both of its clips retaken is credited to the second alone" {
  steps = plan(:retake, heard_once([join(0, 1)]), pitched([30, -30]))
  expect steps.map(step => (step.clip, step.fixes.size)) == [(0, 0), (1, 1)]
}

test "a clash in loudness alone is leveled, and calls nobody back" {
  mix = Mix { sounds: [Sound { pitch: 5 }, Sound { loudness: -70, pitch: 9 }], limits }
  heard = heard_once([join(0, 1)])
  expect plan(:retake, heard, mix).is_empty()

  levels = plan(:level, heard, mix)
  expect levels == [Step { clip: 1, fixes: [join(0, 1)], opens: [] }]
  expect carry_out(:level, levels, mix).sounds == [Sound { pitch: 5 }, Sound { pitch: 9 }]
}

test "a clip that plays beside no other is left alone, however far it strays" {
  expect plan(:retake, heard_once([join(0, 1)]), pitched([0, 5, 90])).is_empty()
  expect plan(:retake, Map(), pitched([])).is_empty()
}

// A few clips, so that ties, repeats and clips that follow themselves are all common.
fn small_library(seed: u32) -> (Map<Join, Int>, Mix) {
  var rng = random.new(seed)
  sounds = List.filled_by(7, _ => Sound {
    loudness: rng.between(-4, 4),
    pitch: rng.between(-3, 3),
    speed: rng.between(-2, 2),
  })

  prompts = List.filled_by(rng.below(9), _ => Prompt {
    game: "Test",
    clips: List.filled_by(rng.below(5), _ => Size(rng.below(7))),
    plays: u32(rng.below(3)),
  })

  tight = Limits { loudness: rng.below(4), pitch: rng.below(4), speed: rng.below(4) }
  (heard_joins(prompts), Mix { sounds, limits: tight })
}

fn jarring_joins(heard: Map<Join, Int>, mix: Mix) -> List<Join> {
  heard.keys().filter(it => mix.judge(it) == :jarring)
}

fn retaken(take mix: Mix, clip: ClipId) -> Mix {
  mix.sounds[clip] = house_voice
  mix
}

fn missing_from(after: [Join], before: [Join]) -> List<Join> {
  before.filter(it => not after.has(it))
}

test "the list matches a slow model that tries every retake and listens to every join" (seed: u32) {
  (heard, start) = small_library(seed)
  var mix = copy start, credited = Set<Join>()
  for step in plan(:retake, heard, start) {
    before = jarring_joins(heard, mix)
    for clip in 0..mix.sounds.size {
      expect missing_from(jarring_joins(heard, retaken(mix, clip)), before).size <= step.fixes.size
    }

    mix = retaken(mix, step.clip)
    after = jarring_joins(heard, mix)
    expect step.fixes == missing_from(after, before)
    expect step.opens == missing_from(before, after)
    for fixed in step.fixes { expect credited.add(fixed) }
  }

  expect jarring_joins(heard, mix).is_empty()
}

test "loudness makes no difference to the retake list" (seed: u32) {
  (heard, mix) = small_library(seed)
  leveled = Mix { ..mix, sounds: mix.sounds.map(sound => Sound { ..sound, loudness: 0 }) }
  expect plan(:retake, heard, mix) == plan(:retake, heard, leveled)
}

test "leveling clears every uneven join, and no jarring one" (seed: u32) {
  (heard, mix) = small_library(seed)
  leveled = carry_out(:level, plan(:level, heard, mix), mix)
  expect heard.keys().all(it => leveled.judge(it) != :uneven)
  expect jarring_joins(heard, leveled) == jarring_joins(heard, mix)
}
