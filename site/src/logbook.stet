// A library's takes and sign-offs, and what they make of its clips and its retake list.
import json { Json }
import ./plan { Plan, is_in_clash }
import ./prompts { ClipId, Join, Mix }
import ./ranking { has_clash, may_retake }
import ./sound { Sound }
import ./steps { Eligibility }
import ./takes { Change, Takes }

part proofs/logbook

// A save or a switch, which put another of a clip's takes into use. `replaced` is how the clip
// sounded until then, or none for its original. It isn't a take's number, since that take may be
// deleted.
pub data Swap { clip: ClipId, replaced: Sound?, made_at: Moment }
pub Swap is Json

// The swap that takes a clip off the take that's in use in `before`.
fn Swap.new(clip: ClipId, before: Takes, made_at: Moment) -> Swap {
  claim result.clip == clip and result.made_at == made_at
  claim every original: Sound {
    (result.replaced else original) == before.sound_in_use(original)
  }

  Swap { clip, replaced: if before.source() is :later_take(it) { it.sound } else { none }, made_at }
}

// A clip that isn't in `clips` has only its original, and isn't signed off. The swaps are in the
// order they were made, and takes that an earlier version of the page saved have none.
pub data Logbook { clips: Map<ClipId, Takes> = Map(), swaps: List<Swap> = [] }
pub Logbook is Json

pub fn Logbook.takes_of(self, clip: ClipId) -> Takes { @clips.get(clip) else Takes() }

pub fn Logbook.without_sign_offs(take self) -> Logbook {
  for _, edit takes in @clips { _ = takes.apply(:withdraw) }
  self
}

// The time to give a new change, so that it comes last even if the clock has been put back.
pub fn Logbook.time_of_next(self, now: Moment) -> Moment {
  claim every swap in @swaps { swap.made_at <= result }

  (@swaps.map(swap => swap.made_at) + [now]).max() else panic("there's at least one")
}

// Returns false if the change isn't allowed. One that's saved late goes before the swaps that other
// clips have had since it was made.
pub fn Logbook.apply(edit self, clip: ClipId, change: Change, made_at: Moment) -> Bool {
  spec before = old self
  claim every other: ClipId { other == clip or @takes_of(other) == before.takes_of(other) }

  // Every save and switch is put on record, and nothing else changes that record.
  claim if result and change is :log(_) | :use(_) {
    swap = Swap(clip, before.takes_of(clip), made_at)
    if every it in before.swaps { it.made_at <= made_at } { @swaps == before.swaps + [swap] }
  } else {
    @swaps == before.swaps
  }

  swap = Swap(clip, @takes_of(clip), made_at)
  if not @clips.get_or_insert(clip, Takes()).apply(change) { return false }

  if change is :log(_) | :use(_) {
    previous = @swaps.find_last_where(it => it.made_at <= made_at or it.clip == clip)
    @swaps.insert((previous else -1) + 1, swap)
  }

  true
}

// How the clips sound with their takes in use.
pub fn Logbook.today(self, originals: Mix) -> Mix {
  claim result.limits == originals.limits and result.sounds.size == originals.sounds.size
  claim every clip in 0..result.sounds.size {
    result.sounds[clip] == @takes_of(clip).sound_in_use(originals.sounds[clip])
  }

  sounds = List.filled_by(
    originals.sounds.size,
    clip => @takes_of(clip).sound_in_use(originals.sounds[clip]),
  )
  Mix { sounds, limits: originals.limits }
}

fn Logbook.eligibility(self, joins: [Join], originals: Mix) -> Eligibility {
  proved require originals.covers(joins)
  spec ids = range_list(0, originals.sounds.size)
  claim result.signed_off == ids.filter(clip => @takes_of(clip).is_signed_off)
  claim result.jarred_at_first == ids.filter(
    clip => @takes_of(clip).in_use == 1 and has_clash(clip, :retake, joins, originals)
  )

  clips = List.filled_by(originals.sounds.size, clip => ClipId(clip))
  Eligibility {
    signed_off: clips.filter(clip => @takes_of(clip).is_signed_off),
    jarred_at_first: clips.filter(
      clip => @takes_of(clip).in_use == 1 and is_in_clash(clip, :retake, joins, originals)
    ),
  }
}

pub fn Logbook.retakes(self, heard: Map<Join, Int>, originals: Mix) -> Plan {
  require every join, _ in heard {
    join.first < originals.sounds.size and join.second < originals.sounds.size
  }

  claim result.is_whole_retake_list(heard) and result.joins == heard.keys()
  claim result.stages[0] == @today(originals)
  claim every clip in 0..originals.sounds.size {
    takes = @takes_of(clip)
    jars_today = has_clash(clip, :retake, result.joins, result.stages[0])
    jarred_at_first = has_clash(clip, :retake, result.joins, originals)
    may_retake(clip, result.joins, result.stages[0], result.eligibility)
      == (not takes.is_signed_off and (jars_today or (takes.in_use == 1 and jarred_at_first)))
  }

  // The list never retakes a signed-off clip, or opens a jarring join with one.
  claim every step in result.steps {
    not @takes_of(step.clip).is_signed_off and every join in step.opens {
      not @takes_of(join.first).is_signed_off and not @takes_of(join.second).is_signed_off
    }
  }

  Plan(:retake, heard, @today(originals), @eligibility(heard.keys(), originals))
}
