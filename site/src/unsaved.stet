// The changes to takes that a tab hasn't been able to save yet, and how they meet what's saved.
import ./logbook { Logbook }
import ./prompts { ClipId }
import ./takes { Change, Takes }

// `before` is the clip's takes when the change was made.
pub data Unsaved { seed: u32, clip: ClipId, change: Change, before: Takes, made_at: Moment }

// `by_seed` has what's saved and the changes that were kept.
pub data Merged { by_seed: Map<u32, Logbook>, kept: List<Unsaved> = [], lost: List<Unsaved> = [] }

pub fn Merged.logbook(self, seed: u32) -> Logbook { @by_seed.get(seed) else Logbook {} }

pub fn Merged.takes_of(self, seed: u32, clip: ClipId) -> Takes {
  @by_seed.get(seed)?.takes_of(clip) else Takes()
}

// A change is lost if another tab has changed its clip since. Making it anyway could put an older
// take into use over a newer one, or sign off a take that it wasn't about.
fn Merged.try_to_keep(edit self, it: Unsaved) -> Bool {
  edit logbook = @by_seed.get_or_insert(it.seed, Logbook {})
  if logbook.takes_of(it.clip) != it.before { return false }
  if not logbook.apply(it.clip, it.change, it.made_at) { return false }
  @kept.push(it)
  true
}

// Makes a new change to a clip whose takes the tab was showing as `shown`. Returns false if another
// tab's change is in the way.
pub fn Merged.make_change(
  edit self,
  seed: u32,
  clip: ClipId,
  change: Change,
  shown: Takes,
  now: Moment,
) -> Bool {
  // A new take goes after any that this tab missed. The other changes are about the takes that it
  // showed, and a number may mean another take by now.
  before = if change is :log(_) { @takes_of(seed, clip) } else { shown }
  made_at = @by_seed.get(seed)?.time_of_next(now) else now
  @try_to_keep(Unsaved { seed, clip, change, before, made_at })
}

pub fn merge(saved: Map<u32, Logbook>, changes: [Unsaved]) -> Merged {
  // No change goes missing without being named.
  claim every it in changes { result.kept.has(it) or result.lost.has(it) }

  // What other tabs saved for the other clips is left alone.
  claim every seed: u32 {
    every clip: ClipId {
      result.kept.any(it => it.seed == seed and it.clip == clip)
        or result.logbook(seed).takes_of(clip) == (saved.get(seed) else Logbook {}).takes_of(clip)
    }
  }

  var merged = Merged { by_seed: saved }
  for it in changes {
    if not merged.try_to_keep(it) { merged.lost.push(it) }
  }

  merged
}
