// Every library's takes and sign-offs, as the browser keeps them.
//
// No change goes missing unannounced. If it can't be saved, it waits in `unsaved`, where the page
// shows it and warns about it. From there it either goes in with this tab's next save, or is
// reported as lost because another tab changed its clip first.
import json { Json }
import storage
import widgets/toasts
import ./library { clip_words }
import ./logbook { Logbook }
import ./prompts { ClipId }
import ./takes { Change }
import ./unsaved { Merged, Unsaved, merge }
import ./wording

// These are kept apart from the settings, so that no change to those can cost a take.
data Logbooks { by_seed: Map<u32, Logbook> = Map() }
Logbooks is Json

// Once a slot's save has failed, it ignores other tabs, and its `change` fails until a reload if
// one of them has saved. So one slot only reads, and another only sets.
live reader = storage.slot("takes", Logbooks {}, area: :unsent, on.outside_change: report_losses())
live writer = storage.slot("takes", Logbooks {}, area: :unsent, shows_notice: false)
var unsaved = List<Unsaved>()
live merged = merge(@reader.value.by_seed, @unsaved)

pub live are_unsaved = not @unsaved.is_empty()
pub live are_unreadable = @reader.is_unreadable

// What's saved for a library, together with this tab's unsaved changes.
pub fn logbook_of(seed: u32) -> Logbook { @merged.logbook(seed) }

// A tab that was frozen may not have heard what the others saved.
pub fn catch_up() { @reader.read_again() }

// Changes a clip of the library with this seed, whichever is open by now. Returns false, and says
// why, if another tab's change is in the way.
pub fn change_takes(seed: u32, clip: ClipId, change: Change) -> Bool {
  shown = @merged.takes_of(seed, clip)
  catch_up()
  report_losses()

  var changed = copy @merged
  if not changed.make_change(seed, clip, change, shown, Clock.now()) {
    toasts.show("Another tab changed this clip’s takes first, so that wasn’t done.", kind: :warning)
    return false
  }

  save(changed)
  true
}

// Saves all of this tab's changes at once, or else leaves them all waiting.
fn save(take changed: Merged) {
  Merged { by_seed, kept, .. } = take changed
  @writer.set(Logbooks { by_seed })
  @unsaved = if @writer.has_failed { kept } else { [] }
  @reader.read_again()
}

// Each loss is reported once, since its change then stops waiting.
fn report_losses() {
  for it in @merged.lost {
    toasts.show(wording.loss(it.change, clip_words[it.clip]), kind: :error, duration: 0s)
  }

  @unsaved = @merged.kept
}
