// Lemmas for the claims in plan.stet.
part of plan

proof fn credits_add_up(plan: Plan, done: Int) {
  require 0 <= done <= plan.steps.size
  claim plan.steps[..done].sum(step => step.fixes.size)
      + count_clashes(plan.remedy, plan.joins, plan.stages[done])
    == count_clashes(plan.remedy, plan.joins, plan.stages[0])
      + plan.steps[..done].sum(step => step.opens.size)

  if done > 0 {
    credits_add_up(plan, done - 1)
    changes_add_up(plan.remedy, plan.joins, plan.stages[done - 1], plan.stages[done])
  }
}

proof fn changes_add_up(remedy: Remedy, joins: [Join], before: Mix, after: Mix) {
  require before.covers(joins) and after.covers(joins)
  claim joins.filter(join => remedy.is_cured(join, before, after)).size
      + count_clashes(remedy, joins, after)
    == count_clashes(remedy, joins, before)
      + joins.filter(join => remedy.is_cured(join, after, before)).size

  if joins.size > 0 {
    changes_add_up(remedy, joins[..joins.size - 1], before, after)
  }
}

spec fn is_accounted_for(plan: Plan, join: Join, done: Int) -> Bool {
  if plan.remedy.is_needed(join, plan.stages[done]) {
    plan.remedy.is_needed(join, plan.stages[plan.steps.size])
      or any turn in done..plan.steps.size { plan.steps[turn].fixes.has(join) }
  }
}

proof fn clashes_last_until_fixed(plan: Plan, done: Int) {
  require 0 <= done <= plan.steps.size
  claim every join in plan.joins { is_accounted_for(plan, join, done) }
  decreases plan.steps.size - done

  if done < plan.steps.size {
    clashes_last_until_fixed(plan, done + 1)
    fixed_or_still_there(
      plan.steps[done],
      plan.remedy,
      plan.joins,
      plan.stages[done],
      plan.stages[done + 1],
    )
  }
}

proof fn fixed_or_still_there(step: Step, remedy: Remedy, joins: [Join], before: Mix, after: Mix) {
  require before.covers(joins) and step.leads(remedy, joins, before, after)
  claim every join in joins {
    if remedy.is_needed(join, before) { step.fixes.has(join) or remedy.is_needed(join, after) }
  }
}

proof fn stays_ranked(before: Plan, after: Plan, heard: Map<Join, Int>) {
  spec done = before.steps.size

  require after.remedy == before.remedy
    and after.joins == before.joins
    and after.eligibility == before.eligibility
    and after.levels == before.levels
    and after.steps.size == done + 1
  require after.steps[..done] == before.steps and after.stages[..done + 1] == before.stages
  require before.is_ranked(heard) and before.turn(done).goes_to(after.steps[done], heard)

  claim after.is_ranked(heard)
}

proof fn waiting_is_right(plan: Plan) {
  claim every clip: ClipId {
    plan.waiting.has(clip) == plan.turn(plan.steps.size).is_waiting(clip)
  }
}

proof fn allowed_step_fits(plan: Plan, step: Step) {
  require plan.turn(plan.steps.size).allows(step)
  claim plan.can_take(step)
}

// An uneven join has a clip that's off its group's level. That clip is still waiting, and moving it
// to the level is allowed, so the list can't have ended.
proof fn leveling_finishes(plan: Plan) {
  require plan.turn(plan.steps.size).ends_the_list()

  spec mix = plan.stages[plan.steps.size]
  claim if plan.remedy == :level {
    every join in plan.joins { mix.judge(join) != :uneven }
  }

  if plan.remedy == :level {
    prove every join in plan.joins { mix.judge(join) != :uneven } by {
      if mix.judge(join) == :uneven {
        leveling_is_allowed(
          plan,
          join,
          if plan.waiting.has(join.first) { join.first } else { join.second },
        )
      }
    }
  }
}

proof fn leveling_is_allowed(plan: Plan, uneven: Join, clip: ClipId) {
  spec mix = plan.stages[plan.steps.size]

  require plan.remedy == :level and plan.joins.has(uneven) and mix.judge(uneven) == :uneven
  require uneven.has(clip) and plan.waiting.has(clip)

  claim not plan.turn(plan.steps.size).ends_the_list()

  aim = Sound { ..mix.sounds[clip], loudness: plan.levels[clip] }
  after = mix.with_sound(clip, aim)
  step = Step {
    clip,
    aim,
    fixes: plan.joins.filter(join => plan.remedy.is_cured(join, mix, after)),
    opens: plan.joins.filter(join => plan.remedy.is_cured(join, after, mix)),
  }

  prove step.is_option(plan.remedy, plan.joins, plan.levels, mix)

  // A neighbor that has had its step is at this same level, so that join can't open.
  prove every join in step.opens {
    plan.waiting.has(join.first) and plan.waiting.has(join.second)
  }

  prove plan.turn(plan.steps.size).allows(step)
}
