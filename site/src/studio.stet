// The library that's open, and what's worked out from it and its takes. None of this follows the
// preview.
import ./credits { credits }
import ./library { invent }
import ./plan { Plan }
import ./prompts { ClipId, heard_joins }
import ./saved_settings
import ./saved_takes
import ./tally { Tally }

pub live library = invent(saved_settings.seed)
pub live heard = heard_joins(@library.prompts)
pub live logbook = saved_takes.logbook_of(saved_settings.seed)

// The clips that have a logged take or a sign-off.
pub live recorded = List
  .filled_by(@library.clips.size, clip => ClipId(clip))
  .filter(clip => not @logbook.takes_of(clip).is_untouched())

pub live originals = @library.mix(saved_settings.limits)
pub live retakes = @logbook.retakes(@heard, @originals)

// How the clips sound with their takes in use.
pub live today = @retakes.stages[0]

// The prompts that jar today, then after one retake, and so on.
pub live still_jarring = @retakes.stages.map(stage => Tally(@library.prompts, stage).jarring)

// How many of the originals' jarring joins each clip's take in use has fixed.
pub live joins_fixed =
  credits(@retakes.joins, @logbook.swaps, @order_of_old_takes, @originals, @today)

// Takes with no saved order go by the originals' retake list, since a sign-off changes today's.
live order_of_old_takes = Plan(:retake, @heard, @originals).steps.map(step => step.clip)
