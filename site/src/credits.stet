// Which take in use has fixed each of the originals' jarring joins.
import ./prompts { ClipId, Join, Mix }

// Where a clip comes in a retake list. Those that aren't in it come last, in the library's order.
fn place_of(clip: ClipId, listed: [ClipId]) -> Int { listed.find(clip) else (listed.size + clip) }

spec fn is_fixed(join: Join, originals: Mix, today: Mix) -> Bool {
  originals.judge(join) == :jarring and today.judge(join) != :jarring
}

// The join wouldn't jar if this clip had its take in use, and the other had its original.
spec fn is_enough(clip: ClipId, join: Join, originals: Mix, today: Mix) -> Bool {
  today.limits.judge(today.sounds[clip], originals.sounds[join.other(clip)]) != :jarring
}

// The clip whose take has fixed the join, if it's fixed. Saved takes don't say when they were made,
// so they count as made in the order of `listed`, which has the clips of the originals' retake
// list.
fn fixer_of(join: Join, listed: [ClipId], originals: Mix, today: Mix) -> ClipId? {
  proved require originals.covers([join]) and today.covers([join])
  proved require originals.limits == today.limits
  claim (result is not none) == is_fixed(join, originals, today)
  claim if result is some(clip) {
    other = join.other(clip)
    join.has(clip)
      and if is_enough(clip, join, originals, today) {
        not is_enough(other, join, originals, today)
          or place_of(clip, listed) < place_of(other, listed)
      } else {
        not is_enough(other, join, originals, today)
          and place_of(other, listed) < place_of(clip, listed)
      }
  }

  if originals.judge(join) != :jarring or today.judge(join) == :jarring { return none }

  is_in_order = place_of(join.first, listed) < place_of(join.second, listed)
  (earlier, later) = if is_in_order { (join.first, join.second) } else { (join.second, join.first) }
  halfway = today.limits.judge(today.sounds[earlier], originals.sounds[later])
  if halfway == :jarring { later } else { earlier }
}

// For each clip, how many of the originals' jarring joins its take in use has fixed.
pub fn credits(joins: [Join], listed: [ClipId], originals: Mix, today: Mix) -> List<Int> {
  require originals.limits == today.limits and originals.sounds.size == today.sounds.size
  require every join in joins {
    join.first < today.sounds.size and join.second < today.sounds.size
  }

  claim result.size == today.sounds.size
  claim every clip in 0..result.size {
    result[clip] == joins.count(join => fixer_of(join, listed, originals, today) == clip)
  }

  // No join is credited twice, or left out.
  claim result.sum() == joins.count(join => is_fixed(join, originals, today))

  // A clip gets no credit for its neighbors' takes. So none is hidden with a clip on take 1.
  claim every clip in 0..result.size {
    (was, now) = (originals.sounds[clip], today.sounds[clip])
    if was.pitch == now.pitch and was.speed == now.speed { result[clip] == 0 }
  }

  var counts = List.filled(today.sounds.size, 0)
  for join in joins {
    if fixer_of(join, listed, originals, today) is some(clip) { counts[clip] += 1 }
  }

  counts
}
