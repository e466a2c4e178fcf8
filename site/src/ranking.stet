// Which step a list has to take next. This is only for claims, and shares none of the planner's
// bookkeeping, so that a slip there can't change the rule too.
import ./prompts { ClipId, Join, Mix }
import ./sound { Offset, house_voice }
import ./steps { Eligibility, Remedy, Step, plays_of }

// A list that began at `start`, and whose `earlier` steps have brought the clips to `now`.
pub spec data Turn {
  remedy: Remedy,
  joins: [Join],
  levels: [Offset],
  start: Mix,
  eligibility: Eligibility,
  earlier: [Step],
  now: Mix,
}

pub spec fn has_clash(clip: ClipId, remedy: Remedy, joins: [Join], mix: Mix) -> Bool {
  opaque

  mix.covers(joins) and any join in joins {
    (join.first == clip or join.second == clip) and remedy.is_needed(join, mix)
  }
}

// A list that begins at `start` may retake this clip, or open a jarring join with it.
pub spec fn may_retake(clip: ClipId, joins: [Join], start: Mix, eligibility: Eligibility) -> Bool {
  not eligibility.signed_off.has(clip)
    and (has_clash(clip, :retake, joins, start) or eligibility.jarred_at_first.has(clip))
}

pub spec fn Turn.is_waiting(self, clip: ClipId) -> Bool {
  clip < @start.sounds.size
    and (@remedy == :level or may_retake(clip, @joins, @start, @eligibility))
    and every step in @earlier { step.clip != clip }
}

pub spec fn Turn.allows(self, step: Step) -> Bool {
  opaque

  step.is_option(@remedy, @joins, @levels, @now)
    and @is_waiting(step.clip)
    and (@remedy == :level or step.fixes.size > step.opens.size)
    and every join in step.opens { @is_waiting(join.first) and @is_waiting(join.second) }
}

pub spec fn beats(a: Step, b: Step, heard: Map<Join, Int>) -> Bool {
  if a.fixes.size != b.fixes.size { return a.fixes.size > b.fixes.size }
  (plays_a, plays_b) = (plays_of(a.fixes, heard), plays_of(b.fixes, heard))
  if plays_a != plays_b { return plays_a > plays_b }
  if a.opens.size != b.opens.size { return a.opens.size < b.opens.size }
  if a.clip != b.clip { return a.clip < b.clip }
  a.aim == house_voice and b.aim != house_voice
}

pub spec fn Turn.goes_to(self, step: Step, heard: Map<Join, Int>) -> Bool {
  opaque

  @allows(step) and every other: Step {
    if @allows(other) { not beats(other, step, heard) }
  }
}

pub spec fn Turn.ends_the_list(self) -> Bool {
  every step: Step { not @allows(step) }
}
