// Which prompt to listen to, once a row of a sheet is done.
import ./prompts { ClipId, Join, Mix, Prompt }
import ./sound { Verdict }
import ./steps { Remedy }

pub data Check { prompt: Prompt, is_clean: Bool }

// The prompt plays one of the row's joins. A level adjustment may fix none until a later one is
// made too, and then any of its clip's prompts will do.
spec fn shows_row(prompt: Prompt, clip: ClipId, joins: [Join]) -> Bool {
  if joins.is_empty() { return prompt.clips.has(clip) }
  any join in joins { prompt.plays_together(join) }
}

// The actor can't help a jump in loudness alone, so that doesn't count against a retake.
spec fn sounds_clean(prompt: Prompt, remedy: Remedy, mix: Mix) -> Bool {
  match remedy {
    :retake => mix.worst_join(prompt) != :jarring
    :level => mix.worst_join(prompt) == :smooth
  }
}

// `mix` is how the clips sound once the row and those above it are done.
pub fn Check.new(
  remedy: Remedy,
  clip: ClipId,
  joins: [Join],
  prompts: [Prompt],
  mix: Mix,
) -> Check {
  claim prompts.has(result.prompt) and shows_row(result.prompt, clip, joins)
  claim result.is_clean == sounds_clean(result.prompt, remedy, mix)

  // It's the most heard of those that are clean, or of them all if none is.
  claim every other in prompts {
    if shows_row(other, clip, joins) and sounds_clean(other, remedy, mix) {
      result.is_clean and other.plays <= result.prompt.plays
    }
  }

  claim every other in prompts {
    if shows_row(other, clip, joins) and not result.is_clean { other.plays <= result.prompt.plays }
  }

  prompt = prompts
      .filter(it => if joins.is_empty() {
        it.clips.has(clip)
      } else {
        it.joins().any(join => joins.has(join))
      })
      .max_by(it => (is_clean(remedy, mix.judge_prompt(it)), it.plays))
    else panic("a clip that clashes is in some prompt")
  Check { prompt, is_clean: is_clean(remedy, mix.judge_prompt(prompt)) }
}

table is_clean(remedy: Remedy, verdict: Verdict) -> Bool {
  _       | :smooth => true
  :retake | :uneven => true
  _       | _       => false
}
