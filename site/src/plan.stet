// Chooses which clips to retake, or to level, one clip at a time.
import ./prompts { ClipId, Join, Mix }
import ./sound { Sound, Verdict, house_voice }

pub table Remedy | cures: Verdict {
  retake         | :jarring
  level          | :uneven
}

// A retake matches the house voice. A level adjustment can only match its loudness.
fn Remedy.applied_to(self, sound: Sound) -> Sound {
  match self {
    :retake => house_voice
    :level => Sound { ..sound, loudness: house_voice.loudness }
  }
}

// One line of a list. A clip that strayed together with a neighbor stops matching it once it's back
// at the house voice. `opens` has those joins, which a later step fixes.
pub data Step { clip: ClipId, fixes: List<Join>, opens: List<Join> }

// Returns how the clips sound once these steps have been carried out.
pub fn carry_out(remedy: Remedy, steps: [Step], mix: Mix) -> Mix {
  sounds = List.filled_by(mix.sounds.size, clip => {
    is_done = steps.any(step => step.clip == clip)
    if is_done { remedy.applied_to(mix.sounds[clip]) } else { mix.sounds[clip] }
  })

  Mix { sounds, limits: mix.limits }
}

// Returns the list, in order. Each step is the one that fixes the most of the joins that the steps
// before it have left.
pub fn plan(remedy: Remedy, heard: Map<Join, Int>, mix: Mix) -> List<Step> {
  var steps = List<Step>()
  loop {
    step = best_step(remedy, heard, carry_out(remedy, steps, mix)) else return steps
    steps.push(step)
  }
}

// A tie goes to the clip whose fixes are heard most, and then to the one that opens the fewest.
fn best_step(remedy: Remedy, heard: Map<Join, Int>, mix: Mix) -> Step? {
  joins = heard.keys()
  clashes = joins.filter(join => mix.judge(join) == remedy.cures)
  var choices = List<Step>()
  for clip, sound in mix.sounds {
    if remedy.applied_to(sound) != sound and clashes.any(join => join.has(clip)) {
      choices.push(step_for(remedy, clip, joins, mix))
    }
  }

  choices.max_by(step => (step.fixes.size, step.times_heard(heard), -step.opens.size))
}

fn step_for(remedy: Remedy, clip: ClipId, joins: [Join], mix: Mix) -> Step {
  var fixes = List<Join>(), opens = List<Join>()
  for join in joins {
    if not join.has(clip) { continue }
    clashes_now = mix.judge(join) == remedy.cures
    clashes_after = judge_after(remedy, clip, join, mix) == remedy.cures
    if clashes_now and not clashes_after { fixes.push(join) }
    if clashes_after and not clashes_now { opens.push(join) }
  }

  Step { clip, fixes, opens }
}

fn judge_after(remedy: Remedy, clip: ClipId, join: Join, mix: Mix) -> Verdict {
  (first, second) = (mix.sounds[join.first], mix.sounds[join.second])
  mix.limits.judge(
    if join.first == clip { remedy.applied_to(first) } else { first },
    if join.second == clip { remedy.applied_to(second) } else { second },
  )
}

// How many times a week children hear the joins that this step fixes.
pub fn Step.times_heard(self, heard: Map<Join, Int>) -> Int { @fixes.sum(join => heard[join]) }
