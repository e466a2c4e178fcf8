// The library that's open, and all that's worked out from it.
import json { Json }
import storage
import widgets/toasts
import ./credits { credits }
import ./library { invent }
import ./logbook { Logbook }
import ./plan { Plan }
import ./prompts { ClipId, heard_joins }
import ./sound { Limits, Measure }
import ./steps { Remedy }
import ./takes { Change, Takes }
import ./tally { Tally }
import ./unsaved { Unsaved, merge }
import ./wording

data Settings { seed: u32 = 6, limits: Limits = Limits {} }
Settings is Json

data Logbooks { by_seed: Map<u32, Logbook> = Map() }
Logbooks is Json

// The page can show the library as it would be after the first few retakes, and after leveling.
type Preview { retakes: Size = 0, is_leveled: Bool = false }

var asked_for = Preview {}

// Once a slot's save has failed, it ignores other tabs, and its `change` fails until a reload if
// one of them has saved. So each key has one slot that only reads and one that only sets, and what
// couldn't be saved waits in a var.
live saved_settings =
  storage.slot("settings", Settings {}, on.outside_change: @unsaved_settings = none)

live settings_writer = storage.slot("settings", Settings {})
var unsaved_settings: Settings? = none
live settings = @unsaved_settings else @saved_settings.value

// These are kept apart from the settings, so that no change to those can cost a take.
live saved_takes =
  storage.slot("takes", Logbooks {}, area: :unsent, on.outside_change: report_losses())

live takes_writer = storage.slot("takes", Logbooks {}, area: :unsent, shows_notice: false)
var unsaved_takes = List<Unsaved>()
live merged = merge(@saved_takes.value.by_seed, @unsaved_takes)

pub live are_takes_unsaved = not @unsaved_takes.is_empty()
pub live are_takes_unreadable = @saved_takes.is_unreadable

pub live seed = @settings.seed
pub live limits = @settings.limits
pub live library = invent(@seed)
pub live heard = heard_joins(@library.prompts)
pub live logbook = @merged.logbook(@seed)

pub live recorded = List
  .filled_by(@library.clips.size, clip => ClipId(clip))
  .filter(clip => not @logbook.takes_of(clip).is_untouched())

pub live originals = @library.mix(@limits)
pub live retakes = @logbook.retakes(@heard, @originals)
pub live today = @retakes.stages[0]
live leftovers = @retakes.leftovers()
pub live retakes_done: Size = min(@asked_for.retakes, @retakes.steps.size)

// How many of the originals' jarring joins each clip's take in use has fixed. Takes with no
// saved order go by the originals' retake list, since a sign-off changes today's.
pub live joins_fixed = credits(@retakes.joins, @logbook.swaps, @listed_at_first, @originals, @today)
live listed_at_first = Plan(:retake, @heard, @originals).steps.map(step => step.clip)

// How many retakes the sheets are for.
pub live retakes_to_record: Size = if @retakes_done > 0 {
  @retakes_done
} else {
  @retakes.steps.size
}

// Levels are set last, since a retake changes which joins are left with only a jump in loudness.
pub live levels = Plan(:level, @heard, @retakes.stages[@retakes_done])
pub live levels_done: Size = if @asked_for.is_leveled { @levels.steps.size } else { 0 }

// How the clips sound in the preview. Every figure, chart and prompt is drawn from this.
pub live mix = @levels.stages[@levels_done]

// The takes that a clip's sound in `mix` comes from, or none if the preview has changed it.
pub fn takes_shown(clip: ClipId) -> Takes? {
  if @mix.sounds[clip] == @today.sounds[clip] { @logbook.takes_of(clip) } else { none }
}

// The prompts that jar today, then after one retake, and so on.
pub live still_jarring = @retakes.stages.map(stage => Tally(@library.prompts, stage).jarring)

// Each clip's take in use, its sound and whether it's signed off.
live in_use = List.filled_by(@library.clips.size, clip => {
  takes = @logbook.takes_of(clip)
  (takes.in_use, takes.sound_in_use(@library.clips[clip].sound), takes.is_signed_off)
})

// These two are tasks because another tab can change the settings and the takes too.
task end_preview_with_its_takes {
  restart on @seed, @in_use

  end_preview()
}

task forget_steps_that_left_the_lists {
  restart on @retakes_done, @levels_done

  @asked_for = Preview { retakes: @retakes_done, is_leveled: @levels_done > 0 }
}

// A tab that was frozen may not have heard what the others saved.
pub fn catch_up() {
  @saved_settings.read_again()
  @saved_takes.read_again()
}

fn report_losses() {
  for it in @merged.lost {
    notice = wording.loss(it.change, @library.clips[it.clip].text)
    toasts.show(notice, kind: :error, duration: 0s)
  }

  @unsaved_takes = @merged.kept
}

fn change_settings(make_change: fn(edit Settings)) {
  @saved_settings.read_again()
  var changed = copy @settings
  make_change(edit changed)
  @settings_writer.set(changed)
  @saved_settings.read_again()
  @unsaved_settings = if @settings_writer.has_failed { changed } else { none }
}

// Returns the new library's seed. This and its undoing go by what's saved, since a tab that was
// frozen may not have heard of another's library.
pub fn invent_library() -> u32 {
  change_settings(it => it.seed = it.seed +% 1)
  @seed
}

pub fn undo_library(invented: u32) {
  change_settings(it => {
    if it.seed == invented { it.seed = invented -% 1 }
  })
}

// Changes what's saved for the library with this seed, whichever is open by now. Returns false, and
// says why, if another tab's change is in the way.
pub fn change_takes(seed: u32, clip: ClipId, change: Change) -> Bool {
  seen = copy @logbook.takes_of(clip)
  @saved_takes.read_again()
  report_losses()
  latest = @merged.logbook(seed)
  before = latest.takes_of(clip)

  // A new take goes after any that this tab missed. The other changes are about the takes that it
  // showed, and a number may mean another take by now.
  if not ((change is :log(_) or before == seen) and before.allows(change)) {
    toasts.show("Another tab changed this clip’s takes first, so that wasn’t done.", kind: :warning)
    return false
  }

  @unsaved_takes.push(Unsaved {
    seed,
    clip,
    change,
    before,
    made_at: latest.time_of_next(Clock.now()),
  })

  @takes_writer.set(Logbooks { by_seed: @merged.by_seed })
  if not @takes_writer.has_failed { @unsaved_takes.clear() }
  @saved_takes.read_again()
  true
}

pub fn set_limit(measure: Measure, limit: Size) {
  change_settings(it => it.limits.set(measure, limit))
}

pub fn reset_limits() { change_settings(it => it.limits = Limits {}) }

pub fn preview_retakes(count: Size) { @asked_for.retakes = count }

pub fn preview_levels(is_leveled: Bool) { @asked_for.is_leveled = is_leveled }

pub fn end_preview() { @asked_for = Preview {} }

pub fn plan_for(remedy: Remedy) -> Plan {
  match remedy {
    :retake => @retakes
    :level => @levels
  }
}

pub fn steps_done(remedy: Remedy) -> Size {
  match remedy {
    :retake => @retakes_done
    :level => @levels_done
  }
}

pub table Fate | label: Str        | tone: Literal {
  retake       | "Retake"          | "is-jarring"
  level        | "Adjust level"    | "is-uneven"
  left_over    | "Left over"       | "is-left-over"
  keep         | "Keep"            | "is-fine"
  changed      | "Done in preview" | "is-smooth"
}

// A clip is known by the next thing that's to be done to it.
pub fn fate_of(clip: ClipId) -> Fate {
  retake = @retakes.steps.find_where(step => step.clip == clip)
  level = @levels.steps.find_where(step => step.clip == clip)
  if retake is some(turn) and turn >= @retakes_done { return :retake }
  if level is some(turn) and turn >= @levels_done { return :level }
  if @leftovers.any(join => join.has(clip)) { return :left_over }
  if retake is none and level is none { :keep } else { :changed }
}
