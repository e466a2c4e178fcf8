// A library's takes and sign-offs, and what they make of its clips and its retake list.
import json { Json }
import ./plan { Plan, is_in_clash }
import ./prompts { ClipId, Join, Mix }
import ./ranking { has_clash }
import ./steps { History }
import ./takes { Change, Takes }

// A clip that isn't here has only its original, and isn't signed off.
pub data Logbook { clips: Map<ClipId, Takes> = Map() }
pub Logbook is Json

pub fn Logbook.takes_of(self, clip: ClipId) -> Takes { @clips.get(clip) else Takes() }

pub fn Logbook.without_sign_offs(take self) -> Logbook {
  for _, edit takes in @clips { _ = takes.apply(:withdraw) }
  self
}

// Returns false if the change isn't allowed.
pub fn Logbook.apply(edit self, clip: ClipId, change: Change) -> Bool {
  claim every other: ClipId {
    other == clip or @takes_of(other) == (old self).takes_of(other)
  }

  @clips.get_or_insert(clip, Takes()).apply(change)
}

// How the clips sound with their takes in use.
pub fn Logbook.today(self, originals: Mix) -> Mix {
  claim result.limits == originals.limits and result.sounds.size == originals.sounds.size
  claim every clip in 0..result.sounds.size {
    result.sounds[clip] == @takes_of(clip).sound_in_use(originals.sounds[clip])
  }

  sounds = List.filled_by(
    originals.sounds.size,
    clip => @takes_of(clip).sound_in_use(originals.sounds[clip]),
  )
  Mix { sounds, limits: originals.limits }
}

fn Logbook.history(self, joins: [Join], originals: Mix) -> History {
  proved require originals.covers(joins)
  claim every clip: ClipId {
    result.signed_off.has(clip) == (clip < originals.sounds.size and @takes_of(clip).is_signed_off)
  }

  claim every clip: ClipId {
    result.jarred_at_first.has(clip)
      == (@takes_of(clip).in_use == 1 and has_clash(clip, :retake, joins, originals))
  }

  var history = History {}
  for clip in 0..originals.sounds.size {
    takes = @takes_of(clip)
    if takes.is_signed_off { history.signed_off.push(clip) }
    if takes.in_use == 1 and is_in_clash(clip, :retake, joins, originals) {
      history.jarred_at_first.push(clip)
    }
  }

  history
}

pub fn Logbook.retakes(self, heard: Map<Join, Int>, originals: Mix) -> Plan {
  require every join, _ in heard {
    join.first < originals.sounds.size and join.second < originals.sounds.size
  }

  // The list never retakes a signed-off clip, or opens a jarring join with one.
  claim every step in result.steps {
    not @takes_of(step.clip).is_signed_off and every join in step.opens {
      not @takes_of(join.first).is_signed_off and not @takes_of(join.second).is_signed_off
    }
  }

  Plan(:retake, heard, @today(originals), @history(heard.keys(), originals))
}
