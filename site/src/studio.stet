// The library that's open, and all that's worked out from it.
import ./credits { credits }
import ./library { invent }
import ./plan { Plan }
import ./prompts { ClipId, heard_joins }
import ./saved_settings
import ./saved_takes
import ./steps { Remedy }
import ./takes { Takes }
import ./tally { Tally }

// The page can show the library as it would be after the first few retakes, and after leveling.
type Preview { retakes: Size = 0, is_leveled: Bool = false }

var asked_for = Preview {}

pub live library = invent(saved_settings.seed)
pub live heard = heard_joins(@library.prompts)
pub live logbook = saved_takes.logbook_of(saved_settings.seed)

pub live recorded = List
  .filled_by(@library.clips.size, clip => ClipId(clip))
  .filter(clip => not @logbook.takes_of(clip).is_untouched())

pub live originals = @library.mix(saved_settings.limits)
pub live retakes = @logbook.retakes(@heard, @originals)
pub live today = @retakes.stages[0]
live leftovers = @retakes.leftovers()
pub live retakes_done: Size = min(@asked_for.retakes, @retakes.steps.size)

// How many of the originals' jarring joins each clip's take in use has fixed. Takes with no
// saved order go by the originals' retake list, since a sign-off changes today's.
pub live joins_fixed = credits(@retakes.joins, @logbook.swaps, @listed_at_first, @originals, @today)
live listed_at_first = Plan(:retake, @heard, @originals).steps.map(step => step.clip)

// How many retakes the sheets are for.
pub live retakes_to_record: Size = if @retakes_done > 0 {
  @retakes_done
} else {
  @retakes.steps.size
}

// Levels are set last, since a retake changes which joins are left with only a jump in loudness.
pub live levels = Plan(:level, @heard, @retakes.stages[@retakes_done])
pub live levels_done: Size = if @asked_for.is_leveled { @levels.steps.size } else { 0 }

// How the clips sound in the preview. Every figure, chart and prompt is drawn from this.
pub live mix = @levels.stages[@levels_done]

// The takes that a clip's sound in `mix` comes from, or none if the preview has changed it.
pub fn takes_shown(clip: ClipId) -> Takes? {
  if @mix.sounds[clip] == @today.sounds[clip] { @logbook.takes_of(clip) } else { none }
}

// The prompts that jar today, then after one retake, and so on.
pub live still_jarring = @retakes.stages.map(stage => Tally(@library.prompts, stage).jarring)

// Each clip's take in use, its sound and whether it's signed off.
live in_use = List.filled_by(@library.clips.size, clip => {
  takes = @logbook.takes_of(clip)
  (takes.in_use, takes.sound_in_use(@library.clips[clip].sound), takes.is_signed_off)
})

// These two are tasks because another tab can change the settings and the takes too.
task end_preview_with_its_takes {
  restart on saved_settings.seed, @in_use

  end_preview()
}

task forget_steps_that_left_the_lists {
  restart on @retakes_done, @levels_done

  @asked_for = Preview { retakes: @retakes_done, is_leveled: @levels_done > 0 }
}

pub fn preview_retakes(count: Size) { @asked_for.retakes = count }

pub fn preview_levels(is_leveled: Bool) { @asked_for.is_leveled = is_leveled }

pub fn end_preview() { @asked_for = Preview {} }

pub fn plan_for(remedy: Remedy) -> Plan {
  match remedy {
    :retake => @retakes
    :level => @levels
  }
}

pub fn steps_done(remedy: Remedy) -> Size {
  match remedy {
    :retake => @retakes_done
    :level => @levels_done
  }
}

pub table Fate | label: Str        | tone: Literal {
  retake       | "Retake"          | "is-jarring"
  level        | "Adjust level"    | "is-uneven"
  left_over    | "Left over"       | "is-left-over"
  keep         | "Keep"            | "is-fine"
  changed      | "Done in preview" | "is-smooth"
}

// A clip is known by the next thing that's to be done to it.
pub fn fate_of(clip: ClipId) -> Fate {
  retake = @retakes.steps.find_where(step => step.clip == clip)
  level = @levels.steps.find_where(step => step.clip == clip)
  if retake is some(turn) and turn >= @retakes_done { return :retake }
  if level is some(turn) and turn >= @levels_done { return :level }
  if @leftovers.any(join => join.has(clip)) { return :left_over }
  if retake is none and level is none { :keep } else { :changed }
}
