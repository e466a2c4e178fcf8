// Chooses which clips to retake, or to level, one clip at a time.
import ./group_levels { group_levels, is_group_median }
import ./prompts { ClipId, Join, Mix }
import ./ranking { Turn, beats, has_clash, may_retake }
import ./sound { Offset, Sound, house_voice }
import ./steps { Eligibility, Remedy, Step, median_sound, neighbors, options }

part proofs/loudness
part proofs/plan
part proofs/resuming

pub type Plan {
  pub readonly remedy: Remedy,
  pub readonly joins: List<Join>,
  pub readonly eligibility: Eligibility,
  pub readonly steps: List<Step>,
  // `stages[n]` is how the clips sound after the first n steps.
  pub readonly stages: List<Mix>,
  // The loudness that a level adjustment would give each clip.
  levels: List<Offset>,
  // The clips that may have a step, and haven't had one yet.
  waiting: List<ClipId>,
}
  claim has_no_repeats(@joins)
  claim @stages.size == @steps.size + 1
  claim every stage in @stages {
    stage.sounds.size == @stages[0].sounds.size and stage.covers(@joins)
  }
  // A step is credited with just the joins that clashed before it and don't after it.
  claim every i in 0..@steps.size { @steps[i].leads(@remedy, @joins, @stages[i], @stages[i + 1]) }
  // A join that one step fixed is never credited to another, and it stays fixed.
  claim every later in 0..@steps.size {
    every earlier in 0..later {
      every join in @steps[earlier].fixes { not @steps[later].fixes.has(join) }
    }
  }
  claim every step in @steps {
    every join in step.fixes {
      @joins.has(join) and join.has(step.clip) and not @remedy.is_needed(join, @stages[@steps.size])
    }
  }
  // Only a clip that may be retaken is, and every retake is worth taking.
  claim if @remedy == :retake {
    every step in @steps { may_retake(step.clip, @joins, @stages[0], @eligibility) }
  }
  claim if @remedy == :retake {
    every step in @steps { step.fixes.size > step.opens.size }
  }
  // No other clip is put in a jarring join.
  claim if @remedy == :retake {
    every step in @steps {
      every join in step.opens {
        may_retake(join.first, @joins, @stages[0], @eligibility)
          and may_retake(join.second, @joins, @stages[0], @eligibility)
      }
    }
  }
  // Once both clips of a join have been adjusted, they're equally loud.
  claim @levels.size == @stages[0].sounds.size
  claim every join in @joins { @levels[join.first] == @levels[join.second] }
  claim if @remedy == :level {
    every step in @steps {
      @stages[@steps.size].sounds[step.clip].loudness == @levels[step.clip]
    }
  }
  // An adjustment aims for the median loudness of its clip's group, as the list found it.
  claim every clip in 0..@levels.size { is_group_median(@levels[clip], clip, @joins, @stages[0]) }
  claim if @remedy == :level {
    every step in @steps {
      is_group_median(step.aim.loudness, step.clip, @joins, @stages[0])
    }
  }
  // No clash is forgotten. Each is either credited to a step, or still there at the end.
  claim every join in @joins {
    if @remedy.is_needed(join, @stages[0]) {
      @remedy.is_needed(join, @stages[@steps.size]) or any step in @steps { step.fixes.has(join) }
    }
  }
  // The rest say just which clips are waiting.
  claim every step in @steps { not @waiting.has(step.clip) }
  claim every clip in @waiting {
    clip < @stages[0].sounds.size
      and (@remedy == :level or may_retake(clip, @joins, @stages[0], @eligibility))
  }
  claim every clip in 0..@stages[0].sounds.size {
    if @remedy == :level or may_retake(clip, @joins, @stages[0], @eligibility) {
      @waiting.has(clip) or @steps.any(step => step.clip == clip)
    }
  }

pub fn Plan.new(
  remedy: Remedy,
  heard: Map<Join, Int>,
  start: Mix,
  eligibility: Eligibility = Eligibility {},
) -> Plan {
  require every join, _ in heard {
    join.first < start.sounds.size and join.second < start.sounds.size
  }

  claim result.remedy == remedy and result.joins == heard.keys() and result.stages[0] == start
  claim result.eligibility == eligibility
  claim result.is_ranked(heard) and result.turn(result.steps.size).ends_the_list()

  // A fader can fix any clash in loudness alone, so the level adjustments leave none.
  claim if remedy == :level {
    every join in result.joins { result.stages[result.steps.size].judge(join) != :uneven }
  }

  joins = heard.keys()
  levels = group_levels(joins, start)
  waiting = eligible_clips(remedy, joins, start, eligibility)
  var plan = Plan { remedy, joins, eligibility, steps: [], stages: [start], levels, waiting }
  while plan.best_step(heard) is some(step) {
    // Each step so far won its turn, and adding another doesn't change those turns.
    invariant plan.is_ranked(heard)

    spec before = plan
    proof allowed_step_fits(plan, step)
    plan.add(step)
    proof stays_ranked(before, plan, heard)
  }

  proof leveling_finishes(plan)
  plan
}

// Change any clips' loudness, or its limit, and the retake list has the same clips in the same
// order. Each has the same credit, opens the same joins, and aims for the same pitch and speed.
pub proof fn loudness_has_no_say(heard: Map<Join, Int>, a: Mix, b: Mix, eligibility: Eligibility) {
  require differ_only_in_loudness(a, b)
  require every join, _ in heard { join.first < a.sounds.size and join.second < a.sounds.size }
  claim if Plan.new(:retake, heard, a, eligibility) returns one
      and Plan.new(:retake, heard, b, eligibility) returns other {
    are_same_retakes(one.steps, other.steps)
  }

  if Plan.new(:retake, heard, a, eligibility) returns one
      and Plan.new(:retake, heard, b, eligibility) returns other {
    lists_agree(one, other, heard)
  }
}

spec fn is_same_delivery(a: Sound, b: Sound) -> Bool { a.pitch == b.pitch and a.speed == b.speed }

pub spec fn differ_only_in_loudness(a: Mix, b: Mix) -> Bool {
  a.limits.pitch == b.limits.pitch
    and a.limits.speed == b.limits.speed
    and a.sounds.size == b.sounds.size
    and every clip in 0..a.sounds.size { is_same_delivery(a.sounds[clip], b.sounds[clip]) }
}

spec fn is_same_retake(a: Step, b: Step) -> Bool {
  a.clip == b.clip and a.fixes == b.fixes and a.opens == b.opens and is_same_delivery(a.aim, b.aim)
}

pub spec fn are_same_retakes(a: [Step], b: [Step]) -> Bool {
  a.size == b.size and every turn in 0..a.size { is_same_retake(a[turn], b[turn]) }
}

// Where the list stood after its first `done` steps.
pub spec fn Plan.turn(self, done: Int) -> Turn {
  require 0 <= done <= @steps.size

  Turn {
    remedy: @remedy,
    joins: @joins,
    levels: @levels,
    start: @stages[0],
    eligibility: @eligibility,
    earlier: @steps[..done],
    now: @stages[done],
  }
}

pub spec fn Plan.is_ranked(self, heard: Map<Join, Int>) -> Bool {
  every done in 0..@steps.size { @turn(done).goes_to(@steps[done], heard) }
}

// The clashes that are still there after the last step.
pub fn Plan.leftovers(self) -> List<Join> {
  claim every join: Join {
    result.has(join) == (@joins.has(join) and @stages[@steps.size].judge(join) == @remedy.cures)
  }

  claim has_no_repeats(result)

  // However far the list has got, each clash is either fixed further down or shown here. None
  // that's shown here has been credited to a step.
  claim every done in 0..=@steps.size {
    every join in @joins {
      if @remedy.is_needed(join, @stages[done]) {
        result.has(join) or any turn in done..@steps.size { @steps[turn].fixes.has(join) }
      }
    }
  }

  claim every step in @steps {
    every join in step.fixes { not result.has(join) }
  }

  // The credits and the leftovers add up to the clashes at the start and those that were opened.
  claim @steps.sum(step => step.fixes.size) + result.size
    == count_clashes(@remedy, @joins, @stages[0]) + @steps.sum(step => step.opens.size)

  prove every done in 0..=@steps.size {
    every join in @joins { is_accounted_for(self, join, done) }
  } by {
    clashes_last_until_fixed(self, done)
  }

  proof credits_add_up(self, @steps.size)
  @joins.filter(join => @remedy.is_needed(join, @stages[@steps.size]))
}

spec fn has_no_repeats(joins: [Join]) -> Bool {
  every later in 0..joins.size {
    every earlier in 0..later { joins[earlier] != joins[later] }
  }
}

spec fn count_clashes(remedy: Remedy, joins: [Join], mix: Mix) -> Int {
  require mix.covers(joins)

  joins.count(join => remedy.is_needed(join, mix))
}

pub fn is_in_clash(clip: ClipId, remedy: Remedy, joins: [Join], mix: Mix) -> Bool {
  claim if mix.covers(joins) { result == has_clash(clip, remedy, joins, mix) }

  joins.any(join => join.has(clip) and remedy.is_needed(join, mix))
}

// Any clip may be leveled, even one that's signed off. The actor is only called back for one that
// jars, or whose take did among the originals.
fn eligible_clips(
  remedy: Remedy,
  joins: [Join],
  mix: Mix,
  eligibility: Eligibility,
) -> List<ClipId> {
  proved require mix.covers(joins)
  claim every clip: ClipId {
    result.has(clip)
      == (clip < mix.sounds.size
        and (remedy == :level or may_retake(clip, joins, mix, eligibility)))
  }

  var clips = List<ClipId>()
  for clip in 0..mix.sounds.size {
    has_jarred = is_in_clash(clip, :retake, joins, mix) or eligibility.jarred_at_first.has(clip)
    if remedy == :level or (has_jarred and not eligibility.signed_off.has(clip)) {
      clips.push(clip)
    }
  }

  clips
}

// A tie goes to the step whose fixes are heard most, then to the one that opens the fewest, then to
// the clip that was recorded first, and last to the house voice.
fn Plan.best_step(self, heard: Map<Join, Int>) -> Step? {
  claim if result is some(step) {
    @turn(@steps.size).goes_to(step, heard)
  } else {
    @turn(@steps.size).ends_the_list()
  }

  @choices().max_by(
    step => (
      step.fixes.size,
      step.times_heard(heard),
      -step.opens.size,
      -step.clip,
      step.aim == house_voice,
    )
  )
}

fn Plan.choices(self) -> List<Step> {
  spec turn = @turn(@steps.size)
  claim every step in result { turn.allows(step) }
  claim every step: Step {
    if turn.allows(step) { result.has(step) }
  }

  proof waiting_is_right(self)
  var choices = List<Step>()
  for done, clip in @waiting {
    tried = options(@remedy, clip, @joins, @levels, @stages[@steps.size])
    for at, step in tried {
      invariant every other in choices { turn.allows(other) }
      invariant every other: Step {
        if turn.allows(other) and (@waiting[..done].has(other.clip) or tried[..at].has(other)) {
          choices.has(other)
        }
      }

      if @is_worthwhile(step) { choices.push(step) }
    }
  }

  choices
}

// A retake has to leave fewer clashes than it found. A level adjustment needn't, since that list
// goes on until none is left. Either can open a join only with a clip that's still waiting, so it
// never undoes an earlier step.
fn Plan.is_worthwhile(self, step: Step) -> Bool {
  proved require @waiting.has(step.clip)
    and step.is_option(@remedy, @joins, @levels, @stages[@steps.size])
  claim result == @turn(@steps.size).allows(step)

  (@remedy == :level or step.fixes.size > step.opens.size)
    and step.opens.all(join => @waiting.has(join.first) and @waiting.has(join.second))
}

spec fn Plan.can_take(self, step: Step) -> Bool {
  mix = @stages[@steps.size]
  @waiting.has(step.clip)
    and (if @remedy == :level {
      step.aim.loudness == @levels[step.clip]
    } else {
      step.fixes.size > step.opens.size
    })
    and (every join in step.opens { @waiting.has(join.first) and @waiting.has(join.second) })
    and step.clip < mix.sounds.size
    and step.leads(@remedy, @joins, mix, mix.with_sound(step.clip, step.aim))
}

// Every step comes through here, so even a caller that's added later has to bring the best one.
fn Plan.add(edit self, take step: Step) {
  proved require @can_take(step)
  proved require every other: Step {
    if @turn(@steps.size).allows(other) { other.fixes.size <= step.fixes.size }
  }

  claim @remedy == old @remedy and @joins == old @joins and @stages[0] == old @stages[0]
  claim @levels == old @levels and @eligibility == old @eligibility
  claim @steps == old @steps + [step] and @stages[..@steps.size] == old @stages

  after = @stages[@steps.size].with_sound(step.clip, step.aim)

  // A join that was fixed has a clip that's no longer waiting, so this step can't open it again.
  prove every earlier in @steps {
    every join in earlier.fixes { not step.opens.has(join) }
  }

  prove every join in @joins {
    if @remedy.is_cured(join, after, @stages[@steps.size]) { step.opens.has(join) }
  }

  prove every earlier in @steps {
    every join in earlier.fixes { not @remedy.is_needed(join, after) }
  }

  prove every join in step.fixes { not @remedy.is_needed(join, after) }

  @waiting.retain(clip => clip != step.clip)
  @stages.push(after)
  @steps.push(step)
}
