// The proofs that logging retakes as aimed leaves the rest of the list, and that a take's loudness
// has no say in it.
part of logbook

import ../plan {
  are_same_retakes, differ_only_in_loudness, goes_on_the_same, lists_agree, no_other_clip_jars,
  only_retaken_clips_change,
}
import ../steps { Step }

// The clips of these retakes sound as aimed and are signed off. The others are on take 1, and
// aren't.
spec fn Logbook.has_made(self, retakes: [Step], originals: Mix) -> Bool {
  every clip in 0..originals.sounds.size {
    takes = @takes_of(clip)
    takes.is_signed_off == (any step in retakes { step.clip == clip })
      and (takes.is_signed_off or takes.in_use == 1)
      and every step in retakes {
        step.clip != clip or takes.sound_in_use(originals.sounds[clip]) == step.aim
      }
  }
}

// Logging the originals' first retakes exactly as aimed, and signing each off, leaves the rest of
// that list. When `done` is 0, this says that take 1 and no sign-offs bring the whole list back.
pub proof fn the_rest_of_the_list_stays(
  logbook: Logbook,
  done: Size,
  heard: Map<Join, Int>,
  originals: Mix,
) {
  require every join, _ in heard {
    join.first < originals.sounds.size and join.second < originals.sounds.size
  }

  claim if Plan.new(:retake, heard, originals) returns whole
      and logbook.retakes(heard, originals) returns rest {
    if done <= whole.steps.size and logbook.has_made(whole.steps[..done], originals) {
      rest.steps == whole.steps[done..] and rest.stages == whole.stages[done..]
    }
  }

  if Plan.new(:retake, heard, originals) returns whole
      and logbook.retakes(heard, originals) returns rest {
    if done <= whole.steps.size and logbook.has_made(whole.steps[..done], originals) {
      only_retaken_clips_change(whole, done, heard)
      no_other_clip_jars(whole, done)
      prove rest.stages[0].sounds == whole.stages[done].sounds
      goes_on_the_same(rest, whole, done, heard)
    }
  }
}

// Change the loudness of any takes, or its limit, and the actor has the same retakes to make.
pub proof fn loudness_of_takes_has_no_say(
  a: Logbook,
  b: Logbook,
  heard: Map<Join, Int>,
  a_originals: Mix,
  b_originals: Mix,
) {
  require every join, _ in heard {
    join.first < a_originals.sounds.size and join.second < a_originals.sounds.size
  }

  require differ_only_in_loudness(a_originals, b_originals)
  require every clip: ClipId {
    a.takes_of(clip).in_use == b.takes_of(clip).in_use
      and a.takes_of(clip).is_signed_off == b.takes_of(clip).is_signed_off
  }

  claim if a.retakes(heard, a_originals) returns one
      and b.retakes(heard, b_originals) returns other {
    if differ_only_in_loudness(one.stages[0], other.stages[0]) {
      are_same_retakes(one.steps, other.steps)
    }
  }

  if a.retakes(heard, a_originals) returns one and b.retakes(heard, b_originals) returns other {
    if differ_only_in_loudness(one.stages[0], other.stages[0]) {
      prove every clip: ClipId {
        has_clash(clip, :retake, heard.keys(), a_originals)
          == has_clash(clip, :retake, heard.keys(), b_originals)
      }

      prove one.eligibility == other.eligibility
      lists_agree(one, other, heard)
    }
  }
}
