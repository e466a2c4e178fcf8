import random
import ./helpers/small_cases { small_script }
import ./model
import ./prompts { heard_joins }
import ./sound { Limits, Sound, house_voice }

const limits = Limits { loudness: 30, pitch: 15, speed: 20 }

fn pitched(pitches: [Int]) -> Mix {
  Mix { sounds: pitches.map(pitch => Sound { pitch }), limits }
}

fn join(first: ClipId, second: ClipId) -> Join { Join { first, second } }

fn heard_once(joins: [Join]) -> Map<Join, Int> { Map.of(joins, it => (it, 1)) }

fn retakes(joins: [Join], pitches: [Int], eligibility: Eligibility = Eligibility {}) -> List<Step> {
  Plan(:retake, heard_once(joins), pitched(pitches), eligibility).steps
}

test "one stray question is retaken, and not the three names that follow it" {
  joins: List<Join> = [join(0, 1), join(0, 2), join(0, 3)]
  expect retakes(joins, [30, 1, -2, 3])
    == [Step { clip: 0, aim: house_voice, fixes: joins, opens: [] }]
}

test "a good question isn't retaken, though it's in the most jarring joins" {
  joins = [join(0, 1), join(0, 2), join(0, 3), join(0, 4), join(0, 5)]
  expect retakes(joins, [1, 30, -30, 0, 2, 3]).map(step => step.clip) == [1, 2]
}

test "a join that either clip could fix goes to the first, and the other drops down the list" {
  // Clip 1 starts with two joins to fix, as clip 2 does, but clip 0 takes one of them.
  joins = [join(0, 1), join(0, 3), join(0, 4), join(1, 5), join(2, 6), join(2, 7)]
  steps = retakes(joins, [12, -12, 30, -8, -8, 8, 0, 0])
  expect steps.map(step => (step.clip, step.fixes.size)) == [(0, 3), (2, 2), (1, 1)]
}

test "more joins beat more plays, and plays settle a tie" {
  var heard = heard_once([join(0, 3), join(1, 4), join(2, 5), join(2, 6)])
  heard[join(1, 4)] = 5000
  plan = Plan(:retake, heard, pitched([30, 30, 30, 0, 0, 0, 0]))
  expect plan.steps.map(step => step.clip) == [2, 1, 0]
}

test "a tie in plays goes to the step that opens fewer joins, and then to the earlier clip" {
  joins = [join(0, 1), join(0, 2), join(0, 3), join(3, 4), join(5, 6), join(5, 7)]
  expect retakes(joins, [30, 0, 0, 32, 0, 30, 0, 0]).map(step => step.clip) == [5, 0, 3]
  expect retakes([join(2, 3), join(0, 1)], [30, 0, 30, 0]).map(step => step.clip) == [0, 2]
}

test "a clip that strayed with its neighbor opens a join, which a later retake fixes" {
  joins = [join(0, 1), join(0, 2), join(0, 3), join(3, 4)]
  expect retakes(joins, [30, 0, 0, 32, 0]) == [
    Step { clip: 0, aim: house_voice, fixes: [join(0, 1), join(0, 2)], opens: [join(0, 3)] },
    Step { clip: 3, aim: house_voice, fixes: [join(0, 3), join(3, 4)], opens: [] },
  ]
}

test "a clip that jars nowhere isn't dragged in, so the others match its neighbor" {
  steps = retakes([join(0, 1), join(0, 2), join(0, 3)], [30, 0, 0, 32])
  expect steps.map(step => (step.clip, step.aim.pitch)) == [(1, 30), (2, 30)]
}

test "a clip that jarred only among the originals may still be dragged in" {
  eligibility = Eligibility { jarred_at_first: [3] }
  steps = retakes([join(0, 1), join(0, 2), join(0, 3)], [30, 0, 0, 32], eligibility)
  expect steps.map(step => (step.clip, step.opens.size)) == [(0, 1), (3, 0)]
}

test "a signed-off clip isn't retaken, so its neighbors match it" {
  steps = retakes([join(0, 1), join(0, 2)], [30, 0, 0], Eligibility { signed_off: [0] })
  expect steps.map(step => (step.clip, step.aim.pitch)) == [(1, 30), (2, 30)]
}

test "no retake opens a join with a signed-off clip, though that clip jars" {
  joins = [join(0, 1), join(0, 2), join(0, 3), join(3, 4)]
  steps = retakes(joins, [30, 0, 0, 32, 0], Eligibility { signed_off: [3] })
  expect steps.map(step => (step.clip, step.aim.pitch)) == [(1, 30), (2, 30), (4, 32)]
}

test "a clip matches the median of those before and after it, measure by measure" {
  heard = heard_once([join(1, 0), join(0, 2), join(0, 3)])
  sounds: List<Sound> = [
    Sound {},
    Sound { loudness: 9, pitch: 40, speed: -1 },
    Sound { loudness: 1, pitch: 42, speed: -9 },
    Sound { loudness: 2, pitch: 53, speed: -2 },
  ]

  expect Plan(:retake, heard, Mix { sounds, limits }).steps.map(step => (step.clip, step.aim))
    == [(0, Sound { loudness: 2, pitch: 42, speed: -2 })]
}

test "a level adjustment goes to the median of its group, and keeps its own pitch" {
  sounds: List<Sound> = [Sound { loudness: 50 }, Sound { pitch: 7 }, Sound { loudness: 61 }]
  plan = Plan(:level, heard_once([join(0, 1), join(1, 2)]), Mix { sounds, limits })
  expect plan.steps.map(step => (step.clip, step.aim)) == [(1, Sound { loudness: 50, pitch: 7 })]
}

fn adjustments(joins: [Join], levels: [Int]) -> List<Step> {
  Plan(:level, heard_once(joins), Mix {
    sounds: levels.map(loudness => Sound { loudness }),
    limits,
  }).steps
}

test "clips that no chain of joins links are leveled apart" {
  steps = adjustments([join(0, 1), join(1, 2), join(3, 4), join(4, 5)], [-50, -10, -52, 1, 45, 3])
  expect steps.map(step => (step.clip, step.aim.loudness)) == [(1, -50), (4, 3)]
}

test "leveling goes on when it takes two adjustments to fix a join" {
  expect adjustments([join(0, 1)], [-40, 40]).map(step => (step.aim.loudness, step.fixes.size))
    == [(0, 0), (0, 1)]
}

test "a join that no retake can fix without opening another is left over" {
  plan = Plan(:retake, heard_once([join(0, 1), join(1, 2), join(2, 3)]), pitched([0, 0, 40, 40]))
  expect plan.steps.is_empty() and plan.leftovers() == [join(1, 2)]
}

test "a clash in loudness alone is leveled, and calls nobody back" {
  mix = Mix { sounds: [Sound { loudness: -70, pitch: 9 }, Sound { pitch: 5 }, Sound {}], limits }
  heard = heard_once([join(0, 1), join(1, 2)])
  expect Plan(:retake, heard, mix).steps.is_empty()
  expect Plan(:level, heard, mix).steps
    == [Step { clip: 0, aim: Sound { pitch: 9 }, fixes: [join(0, 1)], opens: [] }]
}

test "a clip that plays beside no other is left alone, however far it strays" {
  expect retakes([join(0, 1)], [0, 5, 90]).is_empty()
  expect retakes([], []).is_empty()
}

fn small_library(seed: u32) -> (Map<Join, Int>, Mix) {
  (prompts, mix) = small_script(seed)
  (heard_joins(prompts), mix)
}

test "a list is the one that the plain model makes" (seed: u32, remedy: Remedy) {
  (prompts, start) = small_script(seed)
  plan = Plan(remedy, heard_joins(prompts), start)
  expect model.Listing { steps: plan.steps, stages: plan.stages, leftovers: plan.leftovers() }
    == model.listing(remedy, prompts, start)
}

test "so is a list with sign-offs, and clips that jarred at first" (seed: u32, remedy: Remedy) {
  (prompts, start) = small_script(seed)
  var rng = random.new(seed +% 1)
  signed_off = List.filled_by(rng.below(4), _ => ClipId(rng.below(7)))
  jarred_at_first = List.filled_by(rng.below(7), _ => ClipId(rng.below(7)))
  plan = Plan(remedy, heard_joins(prompts), start, Eligibility { signed_off, jarred_at_first })
  expect model.Listing { steps: plan.steps, stages: plan.stages, leftovers: plan.leftovers() }
    == model.listing(remedy, prompts, start, signed_off, jarred_at_first)
}

fn clashes(remedy: Remedy, heard: Map<Join, Int>, mix: Mix) -> List<Join> {
  heard.keys().filter(it => mix.judge(it) == remedy.cures)
}

fn missing_from(after: [Join], before: [Join]) -> List<Join> {
  before.filter(it => not after.has(it))
}

test "a list does what it says, when it's carried out and every join is judged again" (
  seed: u32,
  remedy: Remedy,
) {
  (heard, start) = small_library(seed)
  plan = Plan(remedy, heard, start)
  var mix = copy start, credited = Set<Join>()
  for step in plan.steps {
    before = clashes(remedy, heard, mix)
    expect mix.sounds[step.clip] != step.aim
    mix.sounds[step.clip] = step.aim
    after = clashes(remedy, heard, mix)
    expect step.fixes == missing_from(after, before)
    expect step.opens == missing_from(before, after)
    if remedy == :retake { expect after.size < before.size }
    for fixed in step.fixes { expect credited.add(fixed) }
  }

  expect plan.leftovers() == clashes(remedy, heard, mix)
}

test "no harmless retake at the house voice fixes more than the one that's chosen" (seed: u32) {
  (heard, start) = small_library(seed)
  plan = Plan(:retake, heard, start)
  for turn, mix in plan.stages {
    before = clashes(:retake, heard, mix)
    for clip in 0..mix.sounds.size {
      after = clashes(:retake, heard, (copy mix).with_sound(clip, house_voice))
      is_done = plan.steps[..turn].any(step => step.clip == clip)
      if is_done or not missing_from(before, after).is_empty() { continue }
      expect missing_from(after, before).size <= (plan.steps.get(turn)?.fixes.size else 0)
    }
  }
}

test "loudness makes no difference to which clips are retaken, or to their credit" (seed: u32) {
  (heard, mix) = small_library(seed)
  leveled = Mix { ..mix, sounds: mix.sounds.map(sound => Sound { ..sound, loudness: 0 }) }
  expect Plan(:retake, heard, mix).steps.map(step => (step.clip, step.fixes))
    == Plan(:retake, heard, leveled).steps.map(step => (step.clip, step.fixes))
}

test "leveling neither fixes a jarring join nor makes one" (seed: u32) {
  (heard, mix) = small_library(seed)
  for stage in Plan(:level, heard, mix).stages {
    expect clashes(:retake, heard, stage) == clashes(:retake, heard, mix)
  }
}
