// The proof that loudness has no say in the retakes. Take two lists whose clips differ only in
// loudness. While they agree, each step that one allows has a twin that the other allows, and that
// ranks as high. The ranking leaves no ties, so they agree on the next step too.
part of plan

spec fn are_twin_turns(a: Turn, b: Turn) -> Bool {
  a.remedy == :retake
    and b.remedy == :retake
    and a.joins == b.joins
    and a.eligibility == b.eligibility
    and a.levels.size == b.levels.size
    and a.joins.size <= Size.max_items()
    and a.start.covers(a.joins)
    and a.now.covers(a.joins)
    and differ_only_in_loudness(a.start, b.start)
    and differ_only_in_loudness(a.now, b.now)
    and are_same_retakes(a.earlier, b.earlier)
}

spec fn twin_of(step: Step, joins: [Join], mix: Mix) -> Step {
  require mix.covers(joins)

  if step.aim == house_voice { return step }
  Step { ..step, aim: median_sound(neighbors(step.clip, joins, mix)) }
}

proof fn medians_agree(clip: ClipId, joins: [Join], a: Mix, b: Mix) {
  require a.covers(joins) and differ_only_in_loudness(a, b)

  spec (ours, theirs) = (neighbors(clip, joins, a), neighbors(clip, joins, b))
  claim is_same_delivery(median_sound(ours), median_sound(theirs))

  prove ours.map(sound => sound.pitch) == theirs.map(sound => sound.pitch)
  prove ours.map(sound => sound.speed) == theirs.map(sound => sound.speed)
}

proof fn cures_agree(joins: [Join], a: Mix, after_a: Mix, b: Mix, after_b: Mix) {
  require a.covers(joins) and after_a.covers(joins)
  require differ_only_in_loudness(a, b) and differ_only_in_loudness(after_a, after_b)
  claim joins.filter(join => Remedy.retake.is_cured(join, a, after_a))
    == joins.filter(join => Remedy.retake.is_cured(join, b, after_b))
}

proof fn twin_is_an_option(step: Step, joins: [Join], levels: [Offset], a: Mix, b: Mix) {
  require a.covers(joins)
    and differ_only_in_loudness(a, b)
    and step.is_option(:retake, joins, levels, a)

  spec twin = twin_of(step, joins, b)
  claim is_same_retake(step, twin) and twin.is_option(:retake, joins, levels, b)

  medians_agree(step.clip, joins, a, b)
  after_a = a.with_sound(step.clip, step.aim)
  after_b = b.with_sound(twin.clip, twin.aim)
  cures_agree(joins, a, after_a, b, after_b)
  cures_agree(joins, after_a, a, after_b, b)
}

proof fn waiting_agrees(a: Turn, b: Turn) {
  require are_twin_turns(a, b)
  claim every clip: ClipId { a.is_waiting(clip) == b.is_waiting(clip) }
}

proof fn twin_is_allowed(step: Step, a: Turn, b: Turn) {
  require are_twin_turns(a, b) and a.allows(step)

  spec twin = twin_of(step, b.joins, b.now)
  claim is_same_retake(step, twin) and b.allows(twin)

  twin_is_an_option(step, a.joins, a.levels, a.now, b.now)
  waiting_agrees(a, b)
}

proof fn winners_agree(ours: Step, theirs: Step, a: Turn, b: Turn, heard: Map<Join, Int>) {
  require are_twin_turns(a, b) and a.goes_to(ours, heard) and b.goes_to(theirs, heard)
  claim is_same_retake(ours, theirs)

  twin_is_allowed(ours, a, b)
  twin_is_allowed(theirs, b, a)
  prove not beats(twin_of(ours, b.joins, b.now), theirs, heard)
  prove not beats(twin_of(theirs, a.joins, a.now), ours, heard)
  prove ours.clip == theirs.clip and (ours.aim == house_voice) == (theirs.aim == house_voice)
}

pub spec fn are_twin_lists(a: Plan, b: Plan, heard: Map<Join, Int>) -> Bool {
  a.remedy == :retake
    and b.remedy == :retake
    and a.joins == b.joins
    and a.eligibility == b.eligibility
    and differ_only_in_loudness(a.stages[0], b.stages[0])
    and a.is_ranked(heard)
    and b.is_ranked(heard)
}

proof fn turns_agree(a: Plan, b: Plan, heard: Map<Join, Int>, done: Int) {
  require are_twin_lists(a, b, heard) and 0 <= done <= min(a.steps.size, b.steps.size)
  claim are_twin_turns(a.turn(done), b.turn(done))

  if done > 0 {
    last = done - 1
    turns_agree(a, b, heard, last)
    winners_agree(a.steps[last], b.steps[last], a.turn(last), b.turn(last), heard)
  }
}

pub proof fn lists_agree(a: Plan, b: Plan, heard: Map<Join, Int>) {
  require are_twin_lists(a, b, heard)
  require a.turn(a.steps.size).ends_the_list() and b.turn(b.steps.size).ends_the_list()
  claim are_same_retakes(a.steps, b.steps)

  done = min(a.steps.size, b.steps.size)
  turns_agree(a, b, heard, done)

  // If either list went on, the other would allow the twin of its next step, and couldn't have
  // ended.
  if done < a.steps.size { twin_is_allowed(a.steps[done], a.turn(done), b.turn(done)) }
  if done < b.steps.size { twin_is_allowed(b.steps[done], b.turn(done), a.turn(done)) }
}
