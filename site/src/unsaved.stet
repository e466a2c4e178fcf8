// The changes to takes that a tab hasn't been able to save yet, and how they meet what's saved.
import ./logbook { Logbook }
import ./prompts { ClipId }
import ./takes { Change, Takes }

// `before` is the clip's takes when the change was made.
pub data Unsaved { seed: u32, clip: ClipId, change: Change, before: Takes, made_at: Moment }

// `by_seed` has what's saved and the changes that were kept.
pub data Merged { by_seed: Map<u32, Logbook>, kept: List<Unsaved> = [], lost: List<Unsaved> = [] }

pub fn Merged.logbook(self, seed: u32) -> Logbook { @by_seed.get(seed) else Logbook {} }

// A change is lost if another tab has changed its clip since. Making it anyway could put an older
// take into use over a newer one, or sign off a take that it wasn't about.
pub fn merge(saved: Map<u32, Logbook>, changes: [Unsaved]) -> Merged {
  // No change goes missing without being named.
  claim every it in changes { result.kept.has(it) or result.lost.has(it) }

  // What other tabs saved for the other clips is left alone.
  claim every seed: u32 {
    every clip: ClipId {
      result.kept.any(it => it.seed == seed and it.clip == clip)
        or result.logbook(seed).takes_of(clip) == (saved.get(seed) else Logbook {}).takes_of(clip)
    }
  }

  var merged = Merged { by_seed: saved }
  for it in changes {
    edit logbook = merged.by_seed.get_or_insert(it.seed, Logbook {})
    if logbook.takes_of(it.clip) == it.before and logbook.apply(it.clip, it.change, it.made_at) {
      merged.kept.push(it)
    } else {
      merged.lost.push(it)
    }
  }

  merged
}
