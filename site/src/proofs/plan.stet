// Lemmas for the claims in plan.stet.
part of plan

proof fn credits_add_up(plan: Plan, done: Int) {
  require 0 <= done <= plan.steps.size
  claim plan.steps[..done].sum(step => step.fixes.size)
      + count_clashes(plan.remedy, plan.joins, plan.stages[done])
    == count_clashes(plan.remedy, plan.joins, plan.stages[0])
      + plan.steps[..done].sum(step => step.opens.size)

  if done > 0 {
    credits_add_up(plan, done - 1)
    changes_add_up(plan.remedy, plan.joins, plan.stages[done - 1], plan.stages[done])
  }
}

proof fn changes_add_up(remedy: Remedy, joins: [Join], before: Mix, after: Mix) {
  require before.covers(joins) and after.covers(joins)
  claim joins.filter(join => remedy.is_cured(join, before, after)).size
      + count_clashes(remedy, joins, after)
    == count_clashes(remedy, joins, before)
      + joins.filter(join => remedy.is_cured(join, after, before)).size

  if joins.size > 0 {
    changes_add_up(remedy, joins[..joins.size - 1], before, after)
  }
}

spec fn is_accounted_for(plan: Plan, join: Join, done: Int) -> Bool {
  if plan.remedy.is_needed(join, plan.stages[done]) {
    plan.remedy.is_needed(join, plan.stages[plan.steps.size])
      or any turn in done..plan.steps.size { plan.steps[turn].fixes.has(join) }
  }
}

proof fn clashes_last_until_fixed(plan: Plan, done: Int) {
  require 0 <= done <= plan.steps.size
  claim every join in plan.joins { is_accounted_for(plan, join, done) }
  decreases plan.steps.size - done

  if done < plan.steps.size {
    clashes_last_until_fixed(plan, done + 1)
    fixed_or_still_there(
      plan.steps[done],
      plan.remedy,
      plan.joins,
      plan.stages[done],
      plan.stages[done + 1],
    )
  }
}

proof fn fixed_or_still_there(step: Step, remedy: Remedy, joins: [Join], before: Mix, after: Mix) {
  require before.covers(joins) and step.leads(remedy, joins, before, after)
  claim every join in joins {
    if remedy.is_needed(join, before) { step.fixes.has(join) or remedy.is_needed(join, after) }
  }
}
