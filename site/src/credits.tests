import random
import ./helpers/small_cases { small_change, small_logbook, small_script }
import ./library { invent }
import ./logbook { Logbook }
import ./model
import ./plan { Plan }
import ./prompts { Prompt, heard_joins }
import ./sound { Limits, Sound }

fn at_pitches(first: Int, second: Int) -> Mix {
  Mix { sounds: [Sound { pitch: first }, Sound { pitch: second }], limits: Limits {} }
}

// Two clips start 3 semitones apart, which is twice the limit. Their takes have no saved order.
fn credits_at(first: Int, second: Int, listed: [ClipId]) -> List<Int> {
  credits([Join { first: 0, second: 1 }], [], listed, at_pitches(0, 30), at_pitches(first, second))
}

test "a join goes to the only take that fixes it alone, wherever the list has it" {
  listed: List<ClipId> = each([], [0], [1], [0, 1], [1, 0])
  expect credits_at(15, 30, listed) == [1, 0] and credits_at(15, 29, listed) == [1, 0]
  expect credits_at(0, 15, listed) == [0, 1] and credits_at(1, 15, listed) == [0, 1]
}

test "it goes to the earlier take if either would do, and to the later if it needs both" {
  expect credits_at(15, 15, [0, 1]) == [1, 0] and credits_at(10, 20, [0, 1]) == [0, 1]
  expect credits_at(15, 15, [1, 0]) == [0, 1] and credits_at(10, 20, [1, 0]) == [1, 0]

  // A clip that isn't on the list comes after one that is.
  expect credits_at(15, 15, [1]) == [0, 1] and credits_at(15, 15, []) == [1, 0]
}

test "a join that jars again is nobody's, though either take would have fixed it" {
  expect credits_at(30, 0, [0, 1]) == [0, 0]
  expect credits([], [], [], at_pitches(0, 30), at_pitches(15, 15)) == [0, 0]
}

fn jars(join: Join, mix: Mix) -> Bool { model.verdict([join.first, join.second], mix) == :jarring }

test "takes with no saved order count as made in the list's order" (seed: u32, changes: u32) {
  (prompts, originals) = small_script(seed)
  joins = model.joins_of(prompts).map(it => it.join)
  today = small_logbook(changes).today(originals)
  listed = model.listing(:retake, prompts, originals).steps.map(step => step.clip)

  var waiting = joins.filter(join => jars(join, originals) and not jars(join, today))
  var mix = copy originals, expected = List.filled(7, 0)
  for clip in listed + List.filled_by(7, clip => ClipId(clip)) {
    mix.sounds[clip] = today.sounds[clip]
    expected[clip] += waiting.count(join => not jars(join, mix))
    waiting.retain(join => jars(join, mix))
  }

  expect credits(joins, [], listed, originals, today) == expected
}

// Follows the owner's rule forward, from takes that were saved with no order, if there are any.
test "after every change, a fixed join is with the clip that last stopped it jarring" (
  seed: u32,
  old_changes: u32?,
  changes: u32,
) {
  (prompts, originals) = small_script(seed)
  joins = model.joins_of(prompts).map(it => it.join)
  listed = model.listing(:retake, prompts, originals).steps.map(step => step.clip)
  var logbook = Logbook { clips: old_changes.map(it => small_logbook(it).clips) else Map() }
  var mix = copy originals, stopped_by = Map<Join, ClipId>()
  for clip in listed + List.filled_by(7, clip => ClipId(clip)) {
    for join in joins.filter(it => it.has(clip) and jars(it, mix)) { stopped_by[join] = clip }
    mix.sounds[clip] = logbook.today(originals).sounds[clip]
  }

  var rng = random.new(changes)
  for _ in 0..40 {
    clip = rng.below(7)
    for join in joins.filter(it => it.has(clip) and jars(it, mix)) { stopped_by[join] = clip }
    _ = logbook.apply(clip, small_change(edit rng), Moment.epoch())
    mix = logbook.today(originals)

    var expected = List.filled(7, 0)
    for join in joins.filter(it => jars(it, originals) and not jars(it, mix)) {
      owner = stopped_by[join]
      (was, now) = (originals.sounds[owner], mix.sounds[owner])
      expected[
        if (was.pitch, was.speed) == (now.pitch, now.speed) { join.other(owner) } else { owner }
      ] += 1
    }

    expect credits(joins, logbook.swaps, listed, originals, mix) == expected
  }
}

fn check_promises(prompts: [Prompt], originals: Mix) {
  whole = Plan(:retake, heard_joins(prompts), originals)
  listed = whole.steps.map(step => step.clip)
  var promised = List.filled(originals.sounds.size, 0)
  var logbook = Logbook {}
  for turn, step in whole.steps {
    expect logbook.apply(step.clip, :log(step.aim), Moment.epoch())
    promised[step.clip] = step.fixes.count(join => originals.judge(join) == :jarring)
    expect credits(whole.joins, logbook.swaps, listed, originals, whole.stages[turn + 1])
      == promised
    expect credits(whole.joins, [], listed, originals, whole.stages[turn + 1]) == promised
  }
}

test "retakes that are made in order keep their rows' credit for the originals' joins" (seed: u32) {
  (prompts, originals) = small_script(seed)
  check_promises(prompts, originals)
}

test "that holds for whole libraries too" {
  set_time_limit(120s)
  library = invent(each(6, 56, 64))
  check_promises(library.prompts, library.mix(Limits {}))
}
