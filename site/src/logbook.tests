import ./helpers/small_cases { small_logbook, small_script }
import ./library { invent }
import ./model
import ./prompts { Prompt, heard_joins }
import ./sound { Limits }

test "the retake list is the one that the plain model makes from the takes in use" (
  seed: u32,
  changes: u32,
) {
  (prompts, originals) = small_script(seed)
  logbook = small_logbook(changes)
  var today = copy originals, signed_off = List<ClipId>(), jarred = List<ClipId>()
  for clip, takes in logbook.clips {
    if takes.is_signed_off { signed_off.push(clip) }
    for it in takes.logged {
      if it.number == takes.in_use { today.sounds[clip] = it.sound }
    }
  }

  for heard in model.joins_of(prompts) {
    clips = [heard.join.first, heard.join.second]
    if model.verdict(clips, originals) == :jarring {
      jarred.extend(clips.filter(clip => logbook.takes_of(clip).in_use == 1))
    }
  }

  plan = logbook.retakes(heard_joins(prompts), originals)
  expect model.Listing { steps: plan.steps, stages: plan.stages, leftovers: plan.leftovers() }
    == model.listing(:retake, prompts, today, signed_off, jarred)
}

fn check_every_stop(prompts: [Prompt], originals: Mix) {
  heard = heard_joins(prompts)
  var logbook = Logbook {}
  whole = logbook.retakes(heard, originals)
  for turn, step in whole.steps {
    expect logbook.apply(step.clip, :log(step.aim), Moment.epoch())
      and logbook.apply(step.clip, :sign_off, Moment.epoch())
    rest = logbook.retakes(heard, originals)
    expect rest.steps == whole.steps[turn + 1..] and rest.leftovers() == whole.leftovers()
  }
}

test "logging the retakes as aimed, and signing each off, leaves the rest of the list" (seed: u32) {
  (prompts, originals) = small_script(seed)
  check_every_stop(prompts, originals)
}

test "that holds for whole libraries too, including one with leftovers" {
  set_time_limit(120s)
  library = invent(each(6, 56, 64))
  check_every_stop(library.prompts, library.mix(Limits {}))
}

test "back on take 1 with nothing signed off, the list is as it was" (seed: u32, changes: u32) {
  (prompts, originals) = small_script(seed)
  heard = heard_joins(prompts)
  var logbook = small_logbook(changes)
  for clip in 0..7 {
    expect logbook.apply(clip, :withdraw, Moment.epoch())
      and logbook.apply(clip, :use(1), Moment.epoch())
  }

  (now, before) = (logbook.retakes(heard, originals), Plan(:retake, heard, originals))
  expect now.steps == before.steps and now.stages == before.stages
}
