// Chooses which clips to retake, or to level, one clip at a time.
import ./prompts { ClipId, Join, Mix }
import ./steps { Remedy, Step, options }

pub type Plan {
  pub readonly remedy: Remedy,
  pub readonly joins: List<Join>,
  pub readonly steps: List<Step>,
  // `stages[n]` is how the clips sound after the first n steps.
  pub readonly stages: List<Mix>,
  // The clips that were in a clash at the start, and haven't had a step yet.
  waiting: List<ClipId>,
}

pub fn Plan.new(remedy: Remedy, heard: Map<Join, Int>, start: Mix) -> Plan {
  joins = heard.keys()
  waiting = clashing_clips(remedy, joins, start)
  var plan = Plan { remedy, joins, steps: [], stages: [start], waiting }
  while plan.best_step(heard) is some(step) { plan.add(step) }
  plan
}

// The clashes that are still there after the last step.
pub fn Plan.leftovers(self) -> List<Join> {
  @joins.filter(join => @remedy.is_needed(join, @stages[@steps.size]))
}

fn clashing_clips(remedy: Remedy, joins: [Join], mix: Mix) -> List<ClipId> {
  var clips = List<ClipId>()
  for clip in 0..mix.sounds.size {
    if joins.any(join => join.has(clip) and remedy.is_needed(join, mix)) { clips.push(clip) }
  }

  clips
}

// A tie goes to the step whose fixes are heard most, and then to the one that opens the fewest.
fn Plan.best_step(self, heard: Map<Join, Int>) -> Step? {
  choices = @waiting.flat_map(clip => options(@remedy, clip, @joins, @stages[@steps.size]))
  worthwhile = choices.filter(step => @is_worthwhile(step))
  worthwhile.max_by(step => (step.fixes.size, step.times_heard(heard), -step.opens.size))
}

// A step has to leave fewer clashes than it found. It can open a join only with a clip that's still
// waiting, so it never undoes an earlier step, or drags in a clip that was fine.
fn Plan.is_worthwhile(self, step: Step) -> Bool {
  step.fixes.size > step.opens.size
    and step.opens.all(join => @waiting.has(join.first) and @waiting.has(join.second))
}

fn Plan.add(edit self, take step: Step) {
  @waiting.retain(clip => clip != step.clip)
  @stages.push(@stages[@steps.size].with_sound(step.clip, step.aim))
  @steps.push(step)
}
