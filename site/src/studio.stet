// The library that's open, and all that's worked out from it.
import ./library { invent }
import ./plan { Plan }
import ./prompts { ClipId, heard_joins }
import ./sound { Limits }
import ./steps { Remedy }
import ./tally { Tally }

pub live library = invent(6)
pub live heard = heard_joins(@library.prompts)
pub live mix = @library.mix(Limits {})
pub live retakes = Plan(:retake, @heard, @mix)
pub live levels = Plan(:level, @heard, @mix)

// The prompts that jar today, then after one retake, and so on.
pub live still_jarring = @retakes.stages.map(stage => Tally(@library.prompts, stage).jarring)

pub fn plan_for(remedy: Remedy) -> Plan {
  match remedy {
    :retake => @retakes
    :level => @levels
  }
}

pub table Fate | tone: Literal {
  retake       | "is-jarring"
  level        | "is-uneven"
  keep         | "is-fine"
}

pub fn fate_of(clip: ClipId) -> Fate {
  if @retakes.steps.any(step => step.clip == clip) { return :retake }
  if @levels.steps.any(step => step.clip == clip) { :level } else { :keep }
}
