// Chooses which clips to retake, or to level, one clip at a time.
import ./prompts { ClipId, Join, Mix }
import ./steps { Remedy, Step, options }

part proofs/plan

pub type Plan {
  pub readonly remedy: Remedy,
  pub readonly joins: List<Join>,
  pub readonly steps: List<Step>,
  // `stages[n]` is how the clips sound after the first n steps.
  pub readonly stages: List<Mix>,
  // The clips that were in a clash at the start, and haven't had a step yet.
  waiting: List<ClipId>,
}
  claim has_no_repeats(@joins)
  claim @stages.size == @steps.size + 1
  claim every stage in @stages {
    stage.sounds.size == @stages[0].sounds.size and stage.covers(@joins)
  }
  // A step is credited with just the joins that clashed before it and don't after it.
  claim every i in 0..@steps.size { @steps[i].leads(@remedy, @joins, @stages[i], @stages[i + 1]) }
  // A join that one step fixed is never credited to another, and it stays fixed.
  claim every later in 0..@steps.size {
    every earlier in 0..later {
      every join in @steps[earlier].fixes { not @steps[later].fixes.has(join) }
    }
  }
  claim every step in @steps {
    every join in step.fixes {
      @joins.has(join) and join.has(step.clip) and not @remedy.is_needed(join, @stages[@steps.size])
    }
  }
  // Only a clip that was in a clash at the start gets a step, and every step is worth taking.
  claim every step in @steps { is_in_clash(step.clip, @remedy, @joins, @stages[0]) }
  claim every step in @steps { step.fixes.size > step.opens.size }
  // A clip that was in no clash at the start is never put in one.
  claim every step in @steps {
    every join in step.opens {
      is_in_clash(join.first, @remedy, @joins, @stages[0])
        and is_in_clash(join.second, @remedy, @joins, @stages[0])
    }
  }
  // No clash is forgotten. Each is either credited to a step, or still there at the end.
  claim every join in @joins {
    if @remedy.is_needed(join, @stages[0]) {
      @remedy.is_needed(join, @stages[@steps.size]) or any step in @steps { step.fixes.has(join) }
    }
  }
  // The rest say just which clips are waiting.
  claim every step in @steps { not @waiting.has(step.clip) }
  claim every clip in @waiting {
    clip < @stages[0].sounds.size and is_in_clash(clip, @remedy, @joins, @stages[0])
  }
  claim every clip in 0..@stages[0].sounds.size {
    if is_in_clash(clip, @remedy, @joins, @stages[0]) {
      @waiting.has(clip) or @steps.any(step => step.clip == clip)
    }
  }

pub fn Plan.new(remedy: Remedy, heard: Map<Join, Int>, start: Mix) -> Plan {
  require every join, _ in heard {
    join.first < start.sounds.size and join.second < start.sounds.size
  }

  claim result.remedy == remedy and result.joins == heard.keys() and result.stages[0] == start
  claim result.has_none_better(0)

  joins = heard.keys()
  waiting = clashing_clips(remedy, joins, start)
  var plan = Plan { remedy, joins, steps: [], stages: [start], waiting }
  while plan.best_step(heard) is some(step) { plan.add(step) }
  plan
}

// The clashes that are still there after the last step.
pub fn Plan.leftovers(self) -> List<Join> {
  claim every join: Join {
    result.has(join) == (@joins.has(join) and @stages[@steps.size].judge(join) == @remedy.cures)
  }

  claim has_no_repeats(result)

  // However far the list has got, each clash is either fixed further down or shown here. None
  // that's shown here has been credited to a step.
  claim every done in 0..=@steps.size {
    every join in @joins {
      if @remedy.is_needed(join, @stages[done]) {
        result.has(join) or any turn in done..@steps.size { @steps[turn].fixes.has(join) }
      }
    }
  }

  claim every step in @steps {
    every join in step.fixes { not result.has(join) }
  }

  // The credits and the leftovers add up to the clashes at the start and those that were opened.
  claim @steps.sum(step => step.fixes.size) + result.size
    == count_clashes(@remedy, @joins, @stages[0]) + @steps.sum(step => step.opens.size)

  prove every done in 0..=@steps.size {
    every join in @joins { is_accounted_for(self, join, done) }
  } by {
    clashes_last_until_fixed(self, done)
  }

  proof credits_add_up(self, @steps.size)
  @joins.filter(join => @remedy.is_needed(join, @stages[@steps.size]))
}

spec fn has_no_repeats(joins: [Join]) -> Bool {
  every later in 0..joins.size {
    every earlier in 0..later { joins[earlier] != joins[later] }
  }
}

spec fn count_clashes(remedy: Remedy, joins: [Join], mix: Mix) -> Int {
  require mix.covers(joins)

  joins.count(join => remedy.is_needed(join, mix))
}

fn is_in_clash(clip: ClipId, remedy: Remedy, joins: [Join], mix: Mix) -> Bool {
  joins.any(join => join.has(clip) and remedy.is_needed(join, mix))
}

fn clashing_clips(remedy: Remedy, joins: [Join], mix: Mix) -> List<ClipId> {
  var clips = List<ClipId>()
  for clip in 0..mix.sounds.size {
    if is_in_clash(clip, remedy, joins, mix) { clips.push(clip) }
  }

  clips
}

// A tie goes to the step whose fixes are heard most, and then to the one that opens the fewest.
fn Plan.best_step(self, heard: Map<Join, Int>) -> Step? {
  claim if result is some(step) {
    @can_take(step) and @has_none_better(step.fixes.size)
  } else {
    @has_none_better(0)
  }

  @choices().max_by(step => (step.fixes.size, step.times_heard(heard), -step.opens.size))
}

fn Plan.choices(self) -> List<Step> {
  claim every step in result { @can_take(step) }
  claim every clip in @waiting {
    every step in options(@remedy, clip, @joins, @stages[@steps.size]) {
      if @is_worthwhile(step) { result.has(step) }
    }
  }

  var choices = List<Step>()
  for clip in @waiting {
    for step in options(@remedy, clip, @joins, @stages[@steps.size]) {
      if @is_worthwhile(step) { choices.push(step) }
    }
  }

  choices
}

// No clip that's waiting has a worthwhile step that fixes more joins than this.
spec fn Plan.has_none_better(self, fixed: Int) -> Bool {
  every clip in @waiting {
    every step in options(@remedy, clip, @joins, @stages[@steps.size]) {
      if @is_worthwhile(step) { step.fixes.size <= fixed }
    }
  }
}

// A step has to leave fewer clashes than it found. It can open a join only with a clip that's still
// waiting, so it never undoes an earlier step, or drags in a clip that was fine.
fn Plan.is_worthwhile(self, step: Step) -> Bool {
  step.fixes.size > step.opens.size
    and step.opens.all(join => @waiting.has(join.first) and @waiting.has(join.second))
}

spec fn Plan.can_take(self, step: Step) -> Bool {
  mix = @stages[@steps.size]
  @waiting.has(step.clip)
    and @is_worthwhile(step)
    and step.clip < mix.sounds.size
    and step.leads(@remedy, @joins, mix, mix.with_sound(step.clip, step.aim))
}

// Every step comes through here, so each one was the best that could be taken at its turn.
fn Plan.add(edit self, take step: Step) {
  proved require @can_take(step) and @has_none_better(step.fixes.size)
  claim @remedy == old @remedy and @joins == old @joins and @stages[0] == old @stages[0]

  after = @stages[@steps.size].with_sound(step.clip, step.aim)

  // A join that was fixed has a clip that's no longer waiting, so this step can't open it again.
  prove every earlier in @steps {
    every join in earlier.fixes { not step.opens.has(join) }
  }

  prove every join in @joins {
    if @remedy.is_cured(join, after, @stages[@steps.size]) { step.opens.has(join) }
  }

  prove every earlier in @steps {
    every join in earlier.fixes { not @remedy.is_needed(join, after) }
  }

  prove every join in step.fixes { not @remedy.is_needed(join, after) }

  @waiting.retain(clip => clip != step.clip)
  @stages.push(after)
  @steps.push(step)
}
