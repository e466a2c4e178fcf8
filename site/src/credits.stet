// Which take in use has fixed each of the originals' jarring joins.
//
// A join goes to the clip whose save or switch last stopped it jarring, which the swaps tell. An
// *old take* was saved before the page kept that order, and has no swap. Those count as made first,
// in the order of the clips in `order_of_old_takes`.
import ./logbook { Swap }
import ./prompts { ClipId, Join, Mix }
import ./sound { Sound }

part proofs/credits

spec fn is_fixed(join: Join, originals: Mix, today: Mix) -> Bool {
  originals.judge(join) == :jarring and today.judge(join) != :jarring
}

spec fn has_new_delivery(clip: ClipId, originals: Mix, today: Mix) -> Bool {
  (was, now) = (originals.sounds[clip], today.sounds[clip])
  was.pitch != now.pitch or was.speed != now.speed
}

// How a clip sounded before these swaps, which are the latest.
spec fn sound_before(later: [Swap], clip: ClipId, originals: Mix, today: Mix) -> Sound {
  next = later.first_where(swap => swap.clip == clip) else return today.sounds[clip]
  next.replaced else originals.sounds[clip]
}

spec fn jarred_before(later: [Swap], join: Join, originals: Mix, today: Mix) -> Bool {
  today.limits.judge(
    sound_before(later, join.first, originals, today),
    sound_before(later, join.second, originals, today),
  ) == :jarring
}

// The clip whose save or switch last stopped a fixed join jarring.
fn last_to_fix(
  join: Join,
  swaps: [Swap],
  order_of_old_takes: [ClipId],
  originals: Mix,
  today: Mix,
) -> ClipId {
  proved require originals.covers([join]) and today.covers([join])
  proved require originals.limits == today.limits and is_fixed(join, originals, today)
  claim join.has(result)
  claim if any at in 0..swaps.size { jarred_before(swaps[at..], join, originals, today) } {
    any at in 0..swaps.size {
      result == swaps[at].clip
        and jarred_before(swaps[at..], join, originals, today)
        and every later in at + 1..swaps.size {
          not jarred_before(swaps[later..], join, originals, today)
        }
    }
  }

  claim if every at in 0..swaps.size { not jarred_before(swaps[at..], join, originals, today) } {
    is_fixer_among_old_takes(result, join, swaps, order_of_old_takes, originals, today)
  }

  // Undo the swaps, latest first, until the join jars.
  var first = today.sounds[join.first], second = today.sounds[join.second]
  for at, swap in reverse swaps {
    invariant first == sound_before(swaps[at..], join.first, originals, today)
    invariant second == sound_before(swaps[at..], join.second, originals, today)
    invariant every later in at..swaps.size {
      not jarred_before(swaps[later..], join, originals, today)
    }

    if swap.clip == join.first { first = swap.replaced else originals.sounds[join.first] }
    if swap.clip == join.second { second = swap.replaced else originals.sounds[join.second] }
    if today.limits.judge(first, second) == :jarring { return swap.clip }
  }

  // With every swap undone it still doesn't jar, so old takes had fixed it.
  fixer_among_old_takes(join, first, second, order_of_old_takes, originals)
}

// Which clip fixed a join before any swap, when the two sounded as `first` and `second`. The
// earlier did if it was enough beside the other's original, and otherwise the later did.
fn fixer_among_old_takes(
  join: Join,
  first: Sound,
  second: Sound,
  order_of_old_takes: [ClipId],
  originals: Mix,
) -> ClipId {
  is_in_order = place_of(join.first, order_of_old_takes) < place_of(join.second, order_of_old_takes)
  (earlier, sound) = if is_in_order { (join.first, first) } else { (join.second, second) }
  later = join.other(earlier)
  was_earlier_enough = originals.limits.judge(sound, originals.sounds[later]) != :jarring
  if was_earlier_enough { earlier } else { later }
}

// The clips that `order_of_old_takes` leaves out come last, in the library's order.
fn place_of(clip: ClipId, order_of_old_takes: [ClipId]) -> Int {
  order_of_old_takes.find(clip) else (order_of_old_takes.size + clip)
}

// If just one of the join's takes was enough, that one fixed it. It's the earlier if either was,
// and the later if it took both.
spec fn is_fixer_among_old_takes(
  clip: ClipId,
  join: Join,
  swaps: [Swap],
  order_of_old_takes: [ClipId],
  originals: Mix,
  today: Mix,
) -> Bool {
  other = join.other(clip)
  if was_enough(clip, join, swaps, originals, today) {
    not was_enough(other, join, swaps, originals, today)
      or place_of(clip, order_of_old_takes) < place_of(other, order_of_old_takes)
  } else {
    not was_enough(other, join, swaps, originals, today)
      and place_of(other, order_of_old_takes) < place_of(clip, order_of_old_takes)
  }
}

// Before any swap, the join wouldn't have jarred with this clip's take and the other's original.
spec fn was_enough(clip: ClipId, join: Join, swaps: [Swap], originals: Mix, today: Mix) -> Bool {
  today.limits.judge(
    sound_before(swaps, clip, originals, today),
    originals.sounds[join.other(clip)],
  ) != :jarring
}

// The clip that a join is credited to, if it's fixed.
fn fixer_of(
  join: Join,
  swaps: [Swap],
  order_of_old_takes: [ClipId],
  originals: Mix,
  today: Mix,
) -> ClipId? {
  proved require originals.covers([join]) and today.covers([join])
  proved require originals.limits == today.limits
  claim (result is not none) == is_fixed(join, originals, today)
  claim if result is some(clip) {
    last = last_to_fix(join, swaps, order_of_old_takes, originals, today)
    join.has(clip) and (clip == last) == has_new_delivery(last, originals, today)
  }

  if originals.judge(join) != :jarring or today.judge(join) == :jarring { return none }

  last = last_to_fix(join, swaps, order_of_old_takes, originals, today)
  (was, now) = (originals.sounds[last], today.sounds[last])
  if was.pitch == now.pitch and was.speed == now.speed { join.other(last) } else { last }
}

// For each clip, how many of the originals' jarring joins its take in use has fixed.
pub fn credits(
  joins: [Join],
  swaps: [Swap],
  order_of_old_takes: [ClipId],
  originals: Mix,
  today: Mix,
) -> List<Int> {
  require originals.limits == today.limits and originals.sounds.size == today.sounds.size
  require every join in joins {
    join.first < today.sounds.size and join.second < today.sounds.size
  }

  claim result.size == today.sounds.size
  claim every clip in 0..result.size {
    result[clip]
      == joins.count(join => fixer_of(join, swaps, order_of_old_takes, originals, today) == clip)
  }

  // No join is credited twice, or left out.
  claim result.sum() == joins.count(join => is_fixed(join, originals, today))

  // A clip gets no credit for its neighbors' takes. So none is hidden with a clip on take 1.
  claim every clip in 0..result.size {
    has_new_delivery(clip, originals, today) or result[clip] == 0
  }

  var counts = List.filled(today.sounds.size, 0)
  for join in joins {
    if fixer_of(join, swaps, order_of_old_takes, originals, today) is some(clip) {
      counts[clip] += 1
    }
  }

  counts
}
