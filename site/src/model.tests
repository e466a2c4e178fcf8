// A slow, plain version of the README's rules, which judges every join again for every trial. It
// shares only types with the code that it checks, so don't have it call any of that code.
import ./prompts { ClipId, Join, Mix, Prompt }
import ./sound { Sound, Verdict }
import ./steps { Remedy, Step }

pub data Heard { join: Join, plays: Int }
pub data Listing { steps: List<Step>, stages: List<Mix>, leftovers: List<Join> }

pub fn joins_of(prompts: [Prompt]) -> List<Heard> {
  var joins = List<Heard>()
  for prompt in prompts {
    for i in 1..prompt.clips.size {
      join = Join { first: prompt.clips[i - 1], second: prompt.clips[i] }
      match joins.find_where(it => it.join == join) {
        some(at) => joins[at].plays += prompt.plays
        none => joins.push(Heard { join, plays: prompt.plays })
      }
    }
  }

  joins
}

pub fn plays_of(some_joins: [Join], joins: [Heard]) -> Int {
  joins.sum(it => if some_joins.has(it.join) { it.plays } else { 0 })
}

// The verdict on the worst join between these clips, when they're played in order.
pub fn verdict(clips: [ClipId], mix: Mix) -> Verdict {
  var worst = Verdict.smooth
  for i in 1..clips.size {
    (a, b) = (mix.sounds[clips[i - 1]], mix.sounds[clips[i]])
    if (a.pitch - b.pitch).abs() > mix.limits.pitch { return :jarring }
    if (a.speed - b.speed).abs() > mix.limits.speed { return :jarring }
    if (a.loudness - b.loudness).abs() > mix.limits.loudness { worst = :uneven }
  }

  worst
}

// `start` has the takes in use, and `jarred_on_take_1` the clips that are on take 1 and jarred
// among the originals.
pub fn listing(
  remedy: Remedy,
  prompts: [Prompt],
  start: Mix,
  signed_off: [ClipId] = [],
  jarred_on_take_1: [ClipId] = [],
) -> Listing {
  heard = joins_of(prompts)
  joins = heard.map(it => it.join)
  var is_waiting = List.filled(start.sounds.size, remedy == :level)
  for join in joins.filter(it => clashes(it, remedy, start)) {
    is_waiting[join.first] = true
    is_waiting[join.second] = true
  }

  if remedy == :retake {
    for clip in jarred_on_take_1 { is_waiting[clip] = true }
    for clip in signed_off { is_waiting[clip] = false }
  }

  levels = levels_by_group(joins, start)
  var steps = List<Step>(), stages: List<Mix> = [start], mix = start
  while best(remedy, heard, is_waiting, levels, mix) is some(step) {
    is_waiting[step.clip] = false
    mix.sounds[step.clip] = step.aim
    stages.push(mix)
    steps.push(step)
  }

  Listing { steps, stages, leftovers: joins.filter(it => clashes(it, remedy, mix)) }
}

// The "Check it in" prompt for a row about these joins, and the note that follows it. `mix` is how
// the clips sound once that row is done.
pub fn check_it_in(
  remedy: Remedy,
  clip: ClipId,
  joins: [Join],
  prompts: [Prompt],
  mix: Mix,
) -> (Prompt, Text) {
  ranked = prompts
    .filter(prompt => {
      if joins.is_empty() { return prompt.clips.has(clip) }
      joins_of([prompt]).any(it => joins.has(it.join))
    })
    .sorted_by(prompt => -Int(prompt.plays))
  for prompt in ranked {
    sounds = verdict(prompt.clips, mix)
    if sounds == :smooth or (sounds == :uneven and remedy == :retake) { return (prompt, "") }
  }

  (ranked[0], " (still clashes)")
}

fn clashes(join: Join, remedy: Remedy, mix: Mix) -> Bool {
  verdict([join.first, join.second], mix)
    == if remedy == :retake { Verdict.jarring } else { :uneven }
}

fn best(
  remedy: Remedy,
  heard: [Heard],
  is_waiting: [Bool],
  levels: Map<Int, Int>,
  mix: Mix,
) -> Step? {
  joins = heard.map(it => it.join)
  var winner: Step? = none, to_beat = (-1, 0, 0)
  for clip in 0..mix.sounds.size {
    if not is_waiting[clip] { continue }
    if not joins.any(it => (it.first == clip or it.second == clip) and clashes(it, remedy, mix)) {
      continue
    }

    targets: List<Sound> = match remedy {
      :retake => [Sound {}, median_beside(clip, joins, mix)]
      :level => [Sound { loudness: levels[clip] }]
    }

    for target in targets {
      step = trial(remedy, clip, target, joins, mix)
      if remedy == :retake and step.fixes.size <= step.opens.size { continue }
      if step.opens.any(it => not is_waiting[it.first] or not is_waiting[it.second]) { continue }
      score = (Int(step.fixes.size), plays_of(step.fixes, heard), -step.opens.size)
      if score > to_beat {
        to_beat = score
        winner = step
      }
    }
  }

  winner
}

fn trial(remedy: Remedy, clip: ClipId, target: Sound, joins: [Join], before: Mix) -> Step {
  var after = copy before
  match remedy {
    :retake => after.sounds[clip] = target
    :level => after.sounds[clip].loudness = target.loudness
  }

  var step = Step { clip, aim: after.sounds[clip], fixes: [], opens: [] }
  for join in joins {
    (did_clash, does_clash) = (clashes(join, remedy, before), clashes(join, remedy, after))
    if did_clash and not does_clash { step.fixes.push(join) }
    if does_clash and not did_clash { step.opens.push(join) }
  }

  step
}

fn median_beside(clip: ClipId, joins: [Join], mix: Mix) -> Sound {
  var beside = List<Sound>()
  for join in joins {
    if join.first == clip {
      beside.push(mix.sounds[join.second])
    } else if join.second == clip {
      beside.push(mix.sounds[join.first])
    }
  }

  Sound {
    loudness: median(beside.map(it => Int(it.loudness))),
    pitch: median(beside.map(it => Int(it.pitch))),
    speed: median(beside.map(it => Int(it.speed))),
  }
}

// Grows a group from each clip that isn't in one yet, until no join leads out of it.
fn levels_by_group(joins: [Join], mix: Mix) -> Map<Int, Int> {
  var levels = Map<Int, Int>()
  for clip in 0..mix.sounds.size {
    if levels.has(clip) { continue }
    var group: List<Int> = [clip]
    while joins.first_where(it => group.has(it.first) != group.has(it.second)) is some(way_out) {
      group.push(if group.has(way_out.first) { way_out.second } else { way_out.first })
    }

    level = median(group.map(member => Int(mix.sounds[member].loudness)))
    for member in group { levels[member] = level }
  }

  levels
}

// Drops the lowest and the highest until one or two are left.
fn median(values: [Int]) -> Int {
  var left = values.sorted()
  while left.size > 2 {
    _ = left.remove(0)
    _ = left.pop()
  }

  left.sum() / left.size
}
