// Counts prompts, and how often children hear them, by how they sound.
import ./prompts { Mix, Prompt }
import ./sound { Verdict }

pub data Count { prompts: Int = 0, plays: Int = 0 }
pub data Tally { jarring: Count = Count {}, uneven: Count = Count {}, smooth: Count = Count {} }

pub fn Tally.new(prompts: [Prompt], mix: Mix) -> Tally {
  // A prompt counts once, however many of its joins clash.
  claim result.jarring.prompts + result.uneven.prompts + result.smooth.prompts == prompts.size
  claim result.jarring.plays + result.uneven.plays + result.smooth.plays
    == prompts.sum(prompt => Int(prompt.plays))

  var tally = Tally {}
  for prompt in prompts {
    edit count = match mix.judge_prompt(prompt) {
      :jarring => tally.jarring
      :uneven => tally.uneven
      :smooth => tally.smooth
    }

    count.prompts += 1
    count.plays += prompt.plays
  }

  tally
}

pub fn Tally.get(self, verdict: Verdict) -> Count {
  match verdict {
    :jarring => @jarring
    :uneven => @uneven
    :smooth => @smooth
  }
}

pub fn Tally.total(self) -> Count {
  Count {
    prompts: @jarring.prompts + @uneven.prompts + @smooth.prompts,
    plays: @jarring.plays + @uneven.plays + @smooth.plays,
  }
}
