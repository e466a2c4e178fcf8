// What retaking or leveling one clip would do to its joins.
import ./median { median, middle }
import ./prompts { ClipId, Join, Mix }
import ./sound { Offset, Sound, Verdict, house_voice }

pub table Remedy | cures: Verdict {
  retake         | :jarring
  level          | :uneven
}

pub fn Remedy.is_needed(self, join: Join, mix: Mix) -> Bool {
  // Loudness has no say in whether the actor is needed.
  spec needs_actor = mix.jumps_in(:pitch, join) or mix.jumps_in(:speed, join)
  claim if self == :retake { result == needs_actor }
  claim if self == :level {
    result == (mix.jumps_in(:loudness, join) and not needs_actor)
  }

  mix.judge(join) == @cures
}

pub fn Remedy.is_cured(self, join: Join, before: Mix, after: Mix) -> Bool {
  // The claims about credit and ranking call this too, and would hold if it said that nothing
  // helps.
  spec was = before.judge(join)
  spec now = after.judge(join)
  claim if self == :retake { result == (was == :jarring and now != :jarring) }
  claim if self == :level { result == (was == :uneven and now != :uneven) }

  @is_needed(join, before) and not @is_needed(join, after)
}

// A retake can match anything about a sound, and a level adjustment only its loudness.
fn Remedy.matching(self, sound: Sound, target: Sound) -> Sound {
  claim if self == :level { result.pitch == sound.pitch and result.speed == sound.speed }
  claim if self == :retake { result == target } else { result.loudness == target.loudness }

  match self {
    :retake => target
    :level => Sound { ..sound, loudness: target.loudness }
  }
}

// What settles which clips a list may retake, besides how they sound today. `jarred_at_first` has
// those that are still on take 1, and that jarred among the originals.
pub data Eligibility { signed_off: List<ClipId> = [], jarred_at_first: List<ClipId> = [] }

// One line of a list, which gives `clip` the sound `aim`. A clip that strayed together with some of
// its neighbors may stop matching them, and `opens` has those joins.
pub data Step { clip: ClipId, aim: Sound, fixes: List<Join>, opens: List<Join> }

// The step changes one clip, and its `fixes` and `opens` are just the joins that this changes.
pub spec fn Step.leads(self, remedy: Remedy, joins: [Join], before: Mix, after: Mix) -> Bool {
  @clip < before.sounds.size
    and @aim == remedy.matching(before.sounds[@clip], @aim)
    and after == before.with_sound(@clip, @aim)
    and @fixes == joins.filter(join => remedy.is_cured(join, before, after))
    and @opens == joins.filter(join => remedy.is_cured(join, after, before))
}

// The sound across each of a clip's joins, whether it plays before the clip or after it.
pub spec fn neighbors(clip: ClipId, joins: [Join], mix: Mix) -> [Sound] {
  require mix.covers(joins)

  joins
    .filter(join => join.first == clip or join.second == clip)
    .map(join => mix.sounds[if join.second == clip { join.first } else { join.second }])
}

// Each measure has its own median, so this may not be the sound of any one clip.
pub spec fn median_sound(sounds: [Sound]) -> Sound {
  Sound {
    loudness: middle(sounds.map(sound => sound.loudness)),
    pitch: middle(sounds.map(sound => sound.pitch)),
    speed: middle(sounds.map(sound => sound.speed)),
  }
}

// The step takes a clip that's in a clash to one of the aims that are tried, and says truly what
// that does. `levels` has the level of each clip's group.
pub spec fn Step.is_option(
  self,
  remedy: Remedy,
  joins: [Join],
  levels: [Offset],
  mix: Mix,
) -> Bool {
  opaque

  mix.covers(joins)
    and @clip < mix.sounds.size
    and @clip < levels.size
    and joins.any(join => join.has(@clip) and remedy.is_needed(join, mix))
    and @leads(remedy, joins, mix, mix.with_sound(@clip, @aim))
    and match remedy {
      :retake => @aim == house_voice or @aim == median_sound(neighbors(@clip, joins, mix))
      :level => @aim.loudness == levels[@clip]
    }
}

// A retake can match the house voice, or else the clips that it plays beside. The second saves
// redoing a whole game that drifted together, for the sake of one clip that didn't.
pub fn options(
  remedy: Remedy,
  clip: ClipId,
  joins: [Join],
  levels: [Offset],
  mix: Mix,
) -> List<Step> {
  proved require mix.covers(joins) and clip < mix.sounds.size and clip < levels.size
  claim every step in result {
    step.clip == clip and step.leads(remedy, joins, mix, mix.with_sound(clip, step.aim))
  }

  claim result.is_empty() == not joins.any(join => join.has(clip) and remedy.is_needed(join, mix))
  claim if remedy == :retake and not result.is_empty() {
    result.size == 2
      and result[0].aim == house_voice
      and result[1].aim == median_sound(neighbors(clip, joins, mix))
  }

  claim every step in result { step.is_option(remedy, joins, levels, mix) }
  claim every step: Step {
    if step.clip == clip and step.is_option(remedy, joins, levels, mix) { result.has(step) }
  }

  own = joins.filter(join => join.has(clip))
  if not own.any(join => remedy.is_needed(join, mix)) { return [] }

  if remedy == :level {
    to_group = step_toward(Sound { loudness: levels[clip] }, remedy, clip, own, mix)
    proof own_joins_are_enough(to_group, remedy, joins, mix)
    return [to_group]
  }

  to_house = step_toward(house_voice, remedy, clip, own, mix)
  to_neighbors = step_toward(typical_neighbor(clip, own, mix), remedy, clip, own, mix)
  proof own_joins_are_enough(to_house, remedy, joins, mix)
  proof own_joins_are_enough(to_neighbors, remedy, joins, mix)
  prove own.map(join => mix.sounds[join.other(clip)]) == neighbors(clip, joins, mix)
  [to_house, to_neighbors]
}

// What giving the clip this sound would do, whether or not a list would choose it.
pub fn try_take(clip: ClipId, sound: Sound, joins: [Join], mix: Mix) -> Step {
  require clip < mix.sounds.size
  require every join in joins {
    join.first < mix.sounds.size and join.second < mix.sounds.size
  }

  claim result.clip == clip and result.aim == sound
  claim result.leads(:retake, joins, mix, mix.with_sound(clip, sound))

  step_toward(sound, :retake, clip, joins, mix)
}

fn step_toward(target: Sound, remedy: Remedy, clip: ClipId, own: [Join], mix: Mix) -> Step {
  proved require mix.covers(own) and clip < mix.sounds.size
  claim result.clip == clip and result.aim == remedy.matching(mix.sounds[clip], target)
  claim result.leads(remedy, own, mix, mix.with_sound(clip, result.aim))

  aim = remedy.matching(mix.sounds[clip], target)
  after = (copy mix).with_sound(clip, aim)
  fixes = own.filter(join => remedy.is_cured(join, mix, after))
  opens = own.filter(join => remedy.is_cured(join, after, mix))
  Step { clip, aim, fixes, opens }
}

proof fn own_joins_are_enough(step: Step, remedy: Remedy, joins: [Join], mix: Mix) {
  require mix.covers(joins) and step.clip < mix.sounds.size

  spec after = mix.with_sound(step.clip, step.aim)

  require step.leads(remedy, joins.filter(join => join.has(step.clip)), mix, after)

  claim step.leads(remedy, joins, mix, after)

  only_own_joins_change(remedy, step.clip, joins, mix, after)
  only_own_joins_change(remedy, step.clip, joins, after, mix)
}

proof fn only_own_joins_change(remedy: Remedy, clip: ClipId, joins: [Join], a: Mix, b: Mix) {
  require a.covers(joins) and a.limits == b.limits and a.sounds.size == b.sounds.size
  require every other in 0..a.sounds.size { other == clip or a.sounds[other] == b.sounds[other] }
  claim joins.filter(join => join.has(clip)).filter(join => remedy.is_cured(join, a, b))
    == joins.filter(join => remedy.is_cured(join, a, b))

  if joins.size > 0 {
    only_own_joins_change(remedy, clip, joins[..joins.size - 1], a, b)
  }
}

fn typical_neighbor(clip: ClipId, own: [Join], mix: Mix) -> Sound {
  proved require mix.covers(own)
  claim result == median_sound(own.map(join => mix.sounds[join.other(clip)]))

  sounds = own.map(join => mix.sounds[join.other(clip)])
  Sound {
    loudness: median(sounds.map(sound => sound.loudness)),
    pitch: median(sounds.map(sound => sound.pitch)),
    speed: median(sounds.map(sound => sound.speed)),
  }
}

pub spec fn plays_of(joins: [Join], heard: Map<Join, Int>) -> Int {
  joins.sum(join => heard.get(join) else 0)
}

// How many times a week children hear the joins that this step fixes.
pub fn Step.times_heard(self, heard: Map<Join, Int>) -> Int {
  claim result == plays_of(@fixes, heard)

  @fixes.sum(join => heard[join])
}
