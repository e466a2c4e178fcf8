// What retaking or leveling one clip would do to its joins.
import ./prompts { ClipId, Join, Mix }
import ./sound { Sound, Verdict, house_voice }

pub table Remedy | cures: Verdict {
  retake         | :jarring
  level          | :uneven
}

pub fn Remedy.is_needed(self, join: Join, mix: Mix) -> Bool { mix.judge(join) == @cures }

// A retake can match anything about a sound, and a level adjustment only its loudness.
fn Remedy.matching(self, sound: Sound, target: Sound) -> Sound {
  match self {
    :retake => target
    :level => Sound { ..sound, loudness: target.loudness }
  }
}

// One line of a list, which gives `clip` the sound `aim`. A clip that strayed together with some of
// its neighbors may stop matching them, and `opens` has those joins.
pub data Step { clip: ClipId, aim: Sound, fixes: List<Join>, opens: List<Join> }

// A clip can match the house voice, or else the clips that it plays beside. The second saves
// redoing a whole game that drifted together, for the sake of one clip that didn't.
pub fn options(remedy: Remedy, clip: ClipId, joins: [Join], mix: Mix) -> List<Step> {
  own = joins.filter(join => join.has(clip))
  if not own.any(join => remedy.is_needed(join, mix)) { return [] }

  [
    step_toward(house_voice, remedy, clip, own, mix),
    step_toward(typical_neighbor(clip, own, mix), remedy, clip, own, mix),
  ]
}

fn step_toward(target: Sound, remedy: Remedy, clip: ClipId, own: [Join], mix: Mix) -> Step {
  aim = remedy.matching(mix.sounds[clip], target)
  after = mix.with_sound(clip, aim)
  fixes = own.filter(join => remedy.is_needed(join, mix) and not remedy.is_needed(join, after))
  opens = own.filter(join => remedy.is_needed(join, after) and not remedy.is_needed(join, mix))
  Step { clip, aim, fixes, opens }
}

fn typical_neighbor(clip: ClipId, own: [Join], mix: Mix) -> Sound {
  sounds = own.map(join => mix.sounds[join.other(clip)])
  Sound {
    loudness: median(sounds.map(sound => sound.loudness)),
    pitch: median(sounds.map(sound => sound.pitch)),
    speed: median(sounds.map(sound => sound.speed)),
  }
}

fn median(values: [Int]) -> Int {
  sorted = values.sorted()
  (sorted[(sorted.size - 1) / 2] + sorted[sorted.size / 2]) / 2
}

expect median([9, -4, 1]) == 1 and median([30, 2, 4, -1]) == 3

// How many times a week children hear the joins that this step fixes.
pub fn Step.times_heard(self, heard: Map<Join, Int>) -> Int { @fixes.sum(join => heard[join]) }
