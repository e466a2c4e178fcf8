import random
import ./helpers/small_cases { small_change }
import ./sound { Sound }

fn at(seconds: u32) -> Moment { Moment.from_seconds(seconds) }

fn first_take(clip: ClipId, seconds: u32) -> Unsaved {
  Unsaved { seed: 6, clip, change: :log(Sound { speed: 1 }), before: Takes(), made_at: at(seconds) }
}

test "a change is lost just when another tab has changed its clip, and so are those that follow it" {
  var theirs = Logbook {}
  expect theirs.apply(0, each(Change.sign_off, Change.log(Sound {})), at(5))
  logged = merge(Map(), [first_take(0, 1)]).logbook(6).takes_of(0)
  sign_off = Unsaved { ..first_take(0, 2), change: :sign_off, before: logged }
  (other_clip, other_library) = (first_take(1, 3), Unsaved { ..first_take(0, 4), seed: 7 })

  merged = merge(Map.of([theirs], it => (u32(6), it)), [
    first_take(0, 1),
    sign_off,
    other_clip,
    other_library,
  ])
  expect merged.lost == [first_take(0, 1), sign_off] and merged.kept == [other_clip, other_library]
  expect merged.logbook(6).takes_of(0) == theirs.takes_of(0)
  expect merged.logbook(6).takes_of(1) == logged and merged.logbook(7).takes_of(0) == logged
}

test "changes that are saved late leave what saving each at once would have" (seed: u32) {
  var rng = random.new(seed), at_once = Logbook {}, saved = Logbook {}, late = List<Unsaved>()
  for second in 0..30 {
    (clip, change, made_at) = (rng.below(4), small_change(edit rng), at(u32(second)))
    before = at_once.takes_of(clip)
    if not before.allows(change) { continue }
    expect at_once.apply(clip, change, made_at)

    // The tab that can't save works on clips 0 and 1.
    if clip < 2 {
      late.push(Unsaved { seed: 6, clip, change, before, made_at })
    } else {
      expect saved.apply(clip, change, made_at)
    }
  }

  merged = merge(Map.of([saved], it => (u32(6), it)), late)
  expect merged.logbook(6) == at_once and merged.lost.is_empty()
}

test "a tab that's behind can only log a take, which goes after the one that it missed" {
  var theirs = Logbook {}
  expect theirs.apply(0, :log(Sound {}), at(5))
  saved = Map.of([theirs], it => (u32(6), it))
  var merged = merge(saved, [])
  for change in [Change.use(1), Change.sign_off, Change.withdraw] {
    expect not merged.make_change(6, 0, change, Takes(), at(1)) and merged == merge(saved, [])
  }

  expect merged.make_change(6, 0, :log(Sound { speed: 1 }), Takes(), at(1))
  expect merged.takes_of(6, 0).in_use == 3 and merged.kept.map(it => it.made_at) == [at(5)]

  // So if it can't be saved, the page still shows it.
  expect merged == merge(saved, merged.kept)
}

test "a new change comes last, even if the clock has been put back" {
  var logbook = Logbook {}
  for (clip, seconds) in [(0, 9), (1, 5), (2, 9), (3, 10)] {
    expect logbook.apply(clip, :log(Sound {}), logbook.time_of_next(at(u32(seconds))))
  }

  expect logbook.swaps.map(swap => swap.clip) == [0, 1, 2, 3]
}
