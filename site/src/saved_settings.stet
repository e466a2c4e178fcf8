// Which library is open, and the limits that it's judged by, as the browser keeps them.
import json { Json }
import storage
import ./sound { Limits, Measure }

data Settings { seed: u32 = 6, limits: Limits = Limits {} }
Settings is Json

// There are two slots for the same reason as in saved_takes.stet. Settings that couldn't be saved
// last until another tab saves its own.
live reader = storage.slot("settings", Settings {}, on.outside_change: @unsaved = none)
live writer = storage.slot("settings", Settings {})
var unsaved: Settings? = none
live settings = @unsaved else @reader.value

pub live seed = @settings.seed
pub live limits = @settings.limits

// A tab that was frozen may not have heard what the others saved.
pub fn catch_up() { @reader.read_again() }

fn change(make_change: fn(edit Settings)) {
  catch_up()
  var changed = copy @settings
  make_change(edit changed)
  @writer.set(changed)
  @reader.read_again()
  @unsaved = if @writer.has_failed { changed } else { none }
}

// Returns the new library's seed. This and its undoing go by what's saved, since a tab that was
// frozen may not have heard of another's library.
pub fn invent_library() -> u32 {
  change(it => it.seed = it.seed +% 1)
  @seed
}

pub fn undo_library(invented: u32) {
  change(it => {
    if it.seed == invented { it.seed = invented -% 1 }
  })
}

pub fn set_limit(measure: Measure, limit: Size) { change(it => it.limits.set(measure, limit)) }

pub fn reset_limits() { change(it => it.limits = Limits {}) }
