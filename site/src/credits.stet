// Which take in use has fixed each of the originals' jarring joins.
import ./logbook { Swap }
import ./prompts { ClipId, Join, Mix }
import ./sound { Sound }

part proofs/credits

// Where a clip comes in a retake list. Those that aren't in it come last, in the library's order.
fn place_of(clip: ClipId, listed: [ClipId]) -> Int { listed.find(clip) else (listed.size + clip) }

spec fn is_fixed(join: Join, originals: Mix, today: Mix) -> Bool {
  originals.judge(join) == :jarring and today.judge(join) != :jarring
}

spec fn has_new_delivery(clip: ClipId, originals: Mix, today: Mix) -> Bool {
  (was, now) = (originals.sounds[clip], today.sounds[clip])
  was.pitch != now.pitch or was.speed != now.speed
}

// How a clip sounded before these swaps, which are the latest.
spec fn sound_before(later: [Swap], clip: ClipId, originals: Mix, today: Mix) -> Sound {
  next = later.first_where(swap => swap.clip == clip) else return today.sounds[clip]
  next.replaced else originals.sounds[clip]
}

spec fn jarred_before(later: [Swap], join: Join, originals: Mix, today: Mix) -> Bool {
  today.limits.judge(
    sound_before(later, join.first, originals, today),
    sound_before(later, join.second, originals, today),
  ) == :jarring
}

// Before any swap, the join wouldn't have jarred with this clip's take and the other's original.
spec fn was_enough(clip: ClipId, join: Join, swaps: [Swap], originals: Mix, today: Mix) -> Bool {
  today.limits.judge(
    sound_before(swaps, clip, originals, today),
    originals.sounds[join.other(clip)],
  ) != :jarring
}

// The clip whose save or switch last stopped a fixed join jarring. Takes that have no swap count as
// made first, in the order of `listed`, which has the clips of the originals' retake list.
fn last_to_fix(join: Join, swaps: [Swap], listed: [ClipId], originals: Mix, today: Mix) -> ClipId {
  proved require originals.covers([join]) and today.covers([join])
  proved require originals.limits == today.limits and is_fixed(join, originals, today)
  claim join.has(result)
  claim if any at in 0..swaps.size { jarred_before(swaps[at..], join, originals, today) } {
    any at in 0..swaps.size {
      result == swaps[at].clip
        and jarred_before(swaps[at..], join, originals, today)
        and every later in at + 1..swaps.size {
          not jarred_before(swaps[later..], join, originals, today)
        }
    }
  }

  claim if every at in 0..swaps.size { not jarred_before(swaps[at..], join, originals, today) } {
    other = join.other(result)
    if was_enough(result, join, swaps, originals, today) {
      not was_enough(other, join, swaps, originals, today)
        or place_of(result, listed) < place_of(other, listed)
    } else {
      not was_enough(other, join, swaps, originals, today)
        and place_of(other, listed) < place_of(result, listed)
    }
  }

  // Undo the swaps, latest first, until the join jars.
  var first = today.sounds[join.first], second = today.sounds[join.second]
  for at, swap in reverse swaps {
    invariant first == sound_before(swaps[at..], join.first, originals, today)
    invariant second == sound_before(swaps[at..], join.second, originals, today)
    invariant every later in at..swaps.size {
      not jarred_before(swaps[later..], join, originals, today)
    }

    if swap.clip == join.first { first = swap.replaced else originals.sounds[join.first] }
    if swap.clip == join.second { second = swap.replaced else originals.sounds[join.second] }
    if today.limits.judge(first, second) == :jarring { return swap.clip }
  }

  is_in_order = place_of(join.first, listed) < place_of(join.second, listed)
  (earlier, sound) = if is_in_order { (join.first, first) } else { (join.second, second) }
  later = join.other(earlier)
  if today.limits.judge(sound, originals.sounds[later]) == :jarring { later } else { earlier }
}

// The clip that a join is credited to, if it's fixed.
fn fixer_of(join: Join, swaps: [Swap], listed: [ClipId], originals: Mix, today: Mix) -> ClipId? {
  proved require originals.covers([join]) and today.covers([join])
  proved require originals.limits == today.limits
  claim (result is not none) == is_fixed(join, originals, today)
  claim if result is some(clip) {
    last = last_to_fix(join, swaps, listed, originals, today)
    join.has(clip) and (clip == last) == has_new_delivery(last, originals, today)
  }

  if originals.judge(join) != :jarring or today.judge(join) == :jarring { return none }

  last = last_to_fix(join, swaps, listed, originals, today)
  (was, now) = (originals.sounds[last], today.sounds[last])
  if was.pitch == now.pitch and was.speed == now.speed { join.other(last) } else { last }
}

// For each clip, how many of the originals' jarring joins its take in use has fixed.
pub fn credits(
  joins: [Join],
  swaps: [Swap],
  listed: [ClipId],
  originals: Mix,
  today: Mix,
) -> List<Int> {
  require originals.limits == today.limits and originals.sounds.size == today.sounds.size
  require every join in joins {
    join.first < today.sounds.size and join.second < today.sounds.size
  }

  claim result.size == today.sounds.size
  claim every clip in 0..result.size {
    result[clip] == joins.count(join => fixer_of(join, swaps, listed, originals, today) == clip)
  }

  // No join is credited twice, or left out.
  claim result.sum() == joins.count(join => is_fixed(join, originals, today))

  // A clip gets no credit for its neighbors' takes. So none is hidden with a clip on take 1.
  claim every clip in 0..result.size {
    has_new_delivery(clip, originals, today) or result[clip] == 0
  }

  var counts = List.filled(today.sounds.size, 0)
  for join in joins {
    if fixer_of(join, swaps, listed, originals, today) is some(clip) { counts[clip] += 1 }
  }

  counts
}
