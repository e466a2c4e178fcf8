// The proof that a take keeps the joins that it fixed, whatever is saved or switched after it.
part of credits

// What one more save or switch does to a join that's fixed after it. It's the last of `swaps`, and
// gives its clip `sound`. If that stopped the join jarring, the join is that clip's. If the join
// was fixed already, it stays with the clip that fixed it, for as long as that has a new pitch or
// speed.
pub proof fn a_take_keeps_its_joins(
  join: Join,
  swaps: [Swap],
  sound: Sound,
  order_of_old_takes: [ClipId],
  originals: Mix,
  before: Mix,
) {
  require originals.limits == before.limits and originals.sounds.size == before.sounds.size
  require before.covers([join]) and swaps.size > 0

  spec earlier = swaps[..swaps.size - 1]
  spec swap = swaps[swaps.size - 1]

  require swap.clip < before.sounds.size
  require (swap.replaced else originals.sounds[swap.clip]) == before.sounds[swap.clip]

  spec after = before.with_sound(swap.clip, sound)

  require is_fixed(join, originals, after)

  spec owner = if before.judge(join) == :jarring {
    swap.clip
  } else {
    last_to_fix(join, earlier, order_of_old_takes, originals, before)
  }

  claim last_to_fix(join, swaps, order_of_old_takes, originals, after) == owner
  claim if has_new_delivery(owner, originals, after) {
    fixer_of(join, swaps, order_of_old_takes, originals, after) == owner
  }

  // Undoing the new swap gives back every earlier moment.
  prove every at in 0..swaps.size {
    sound_before(swaps[at..], join.first, originals, after)
      == sound_before(earlier[at..], join.first, originals, before)
  }

  prove every at in 0..swaps.size {
    sound_before(swaps[at..], join.second, originals, after)
      == sound_before(earlier[at..], join.second, originals, before)
  }

  prove every at in 0..swaps.size {
    jarred_before(swaps[at..], join, originals, after)
      == jarred_before(earlier[at..], join, originals, before)
  }

  prove jarred_before(swaps[swaps.size - 1..], join, originals, after)
    == (before.judge(join) == :jarring)
}
