// The proof that a retake list can be taken up partway. If a new list starts from the sounds that
// another had reached, with the same clips waiting, then each turn allows the same steps in both.
// The ranking leaves no ties, so the same step wins.
part of plan

pub spec fn Plan.is_whole_retake_list(self, heard: Map<Join, Int>) -> Bool {
  @remedy == :retake and @is_ranked(heard) and @turn(@steps.size).ends_the_list()
}

spec fn are_same_turns(a: Turn, b: Turn) -> Bool {
  a.remedy == :retake
    and b.remedy == :retake
    and a.joins == b.joins
    and a.levels.size == b.levels.size
    and a.now == b.now
    and every clip: ClipId { a.is_waiting(clip) == b.is_waiting(clip) }
}

proof fn is_allowed_in_both(step: Step, a: Turn, b: Turn) {
  require are_same_turns(a, b) and a.allows(step)
  claim b.allows(step)
}

proof fn same_step_wins(ours: Step, theirs: Step, a: Turn, b: Turn, heard: Map<Join, Int>) {
  require are_same_turns(a, b) and a.goes_to(ours, heard) and b.goes_to(theirs, heard)
  claim ours == theirs

  is_allowed_in_both(ours, a, b)
  is_allowed_in_both(theirs, b, a)

  // Neither beats the other, and only the same clip with the same aim ranks level.
  prove ours.clip == theirs.clip and ours.aim == theirs.aim
}

pub spec fn Plan.takes_up(self, whole: Plan, done: Int, heard: Map<Join, Int>) -> Bool {
  @is_whole_retake_list(heard)
    and whole.is_whole_retake_list(heard)
    and 0 <= done <= whole.steps.size
    and @joins == whole.joins
    and @stages[0] == whole.stages[done]
    and every clip: ClipId {
      @turn(0).is_waiting(clip) == whole.turn(done).is_waiting(clip)
    }
}

proof fn stays_in_step(rest: Plan, whole: Plan, done: Int, more: Int, heard: Map<Join, Int>) {
  require rest.takes_up(whole, done, heard)
  require 0 <= more <= min(rest.steps.size, whole.steps.size - done)
  claim are_same_turns(rest.turn(more), whole.turn(done + more))
  claim every i in 0..more { rest.steps[i] == whole.steps[done + i] }
  claim every i in 0..=more { rest.stages[i] == whole.stages[done + i] }

  if more > 0 {
    last = more - 1
    stays_in_step(rest, whole, done, last, heard)
    same_step_wins(
      rest.steps[last],
      whole.steps[done + last],
      rest.turn(last),
      whole.turn(done + last),
      heard,
    )

    // That step's clip stops waiting in both lists.
    one_fewer_waits(rest, last)
    one_fewer_waits(whole, done + last)
  }
}

proof fn one_fewer_waits(plan: Plan, done: Int) {
  require 0 <= done < plan.steps.size
  claim every clip: ClipId {
    plan.turn(done + 1).is_waiting(clip)
      == (plan.turn(done).is_waiting(clip) and clip != plan.steps[done].clip)
  }
}

pub proof fn goes_on_the_same(rest: Plan, whole: Plan, done: Int, heard: Map<Join, Int>) {
  require rest.takes_up(whole, done, heard)
  claim rest.steps == whole.steps[done..] and rest.stages == whole.stages[done..]

  more = min(rest.steps.size, whole.steps.size - done)
  stays_in_step(rest, whole, done, more, heard)

  // If either list went on, the other would allow its next step, and couldn't have ended.
  (ours, theirs) = (rest.turn(more), whole.turn(done + more))
  if more < rest.steps.size { is_allowed_in_both(rest.steps[more], ours, theirs) }
  if done + more < whole.steps.size { is_allowed_in_both(whole.steps[done + more], theirs, ours) }
}

// After some retakes, their clips sound as aimed and the others as they did.
pub proof fn only_retaken_clips_change(plan: Plan, done: Int, heard: Map<Join, Int>) {
  require plan.is_ranked(heard) and 0 <= done <= plan.steps.size
  claim plan.stages[done].limits == plan.stages[0].limits
  claim every step in plan.steps[..done] { plan.stages[done].sounds[step.clip] == step.aim }
  claim every clip in 0..plan.stages[0].sounds.size {
    plan.stages[done].sounds[clip] == plan.stages[0].sounds[clip]
      or any step in plan.steps[..done] { step.clip == clip }
  }

  if done > 0 {
    only_retaken_clips_change(plan, done - 1, heard)
    prove plan.turn(done - 1).allows(plan.steps[done - 1])
  }
}

// A clip that jars partway down the list jarred at its start.
pub proof fn no_other_clip_jars(plan: Plan, done: Int) {
  require plan.remedy == :retake and plan.eligibility.jarred_at_first.is_empty()
  require 0 <= done <= plan.steps.size
  claim every join in plan.joins {
    if Remedy.retake.is_needed(join, plan.stages[done]) {
      has_clash(join.first, :retake, plan.joins, plan.stages[0])
        and has_clash(join.second, :retake, plan.joins, plan.stages[0])
    }
  }

  if done > 0 {
    no_other_clip_jars(plan, done - 1)
    prove every join in plan.joins {
      if Remedy.retake.is_cured(join, plan.stages[done], plan.stages[done - 1]) {
        plan.steps[done - 1].opens.has(join)
      }
    }
  }
}
