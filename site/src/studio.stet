// The library that's open, and all that's worked out from it.
import ./library { invent }
import ./plan { Plan }
import ./prompts { heard_joins }
import ./sound { Limits }

pub live library = invent(6)
pub live heard = heard_joins(@library.prompts)
pub live mix = @library.mix(Limits {})
pub live retakes = Plan(:retake, @heard, @mix)
pub live levels = Plan(:level, @heard, @mix)
