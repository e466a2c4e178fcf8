// The page can show the library as it would be after the first few retakes, and after leveling.
// This has how far that preview goes, and what follows from it.
import ./plan { Plan }
import ./prompts { ClipId }
import ./saved_settings
import ./steps { Remedy }
import ./studio
import ./takes { Source }

type Preview { retakes: Size = 0, is_leveled: Bool = false }

var asked_for = Preview {}

pub live retakes_done: Size = min(@asked_for.retakes, studio.retakes.steps.size)

// Levels are set last, since a retake changes which joins are left with only a jump in loudness.
pub live levels = Plan(:level, studio.heard, studio.retakes.stages[@retakes_done])
pub live levels_done: Size = if @asked_for.is_leveled { @levels.steps.size } else { 0 }

// How the clips sound in the preview. Every figure, chart and prompt is drawn from this.
pub live mix = @levels.stages[@levels_done]

// How many retakes the sheets are for.
pub live retakes_to_record: Size = if @retakes_done > 0 {
  @retakes_done
} else {
  studio.retakes.steps.size
}

// Where a clip's sound in `mix` comes from.
pub fn source_of(clip: ClipId) -> Source {
  if @mix.sounds[clip] != studio.today.sounds[clip] { return :previewed }
  studio.logbook.takes_of(clip).source()
}

pub fn plan_for(remedy: Remedy) -> Plan {
  match remedy {
    :retake => studio.retakes
    :level => @levels
  }
}

pub fn steps_done(remedy: Remedy) -> Size {
  match remedy {
    :retake => @retakes_done
    :level => @levels_done
  }
}

pub fn set_retakes(count: Size) { @asked_for.retakes = count }

pub fn set_leveled(is_leveled: Bool) { @asked_for.is_leveled = is_leveled }

pub fn end() { @asked_for = Preview {} }

// Each clip's take in use, its sound and whether it's signed off. Deleting a take changes none of
// those, and nor do the limits.
live in_use = List.filled_by(studio.library.clips.size, clip => {
  takes = studio.logbook.takes_of(clip)
  (takes.in_use, studio.today.sounds[clip], takes.is_signed_off)
})

// These two are tasks because another tab can change the settings and the takes too.
task end_with_its_takes {
  restart on saved_settings.seed, @in_use

  end()
}

task forget_steps_that_left_the_lists {
  restart on @retakes_done, @levels_done

  @asked_for = Preview { retakes: @retakes_done, is_leveled: @levels_done > 0 }
}
