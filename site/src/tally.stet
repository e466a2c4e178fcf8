// Counts joins, prompts and plays by how they sound.
import ./prompts { Join, Mix, Prompt }
import ./sound { Verdict }

pub data Count { prompts: Int = 0, plays: Int = 0 }
pub data Tally { jarring: Count = Count {}, uneven: Count = Count {}, smooth: Count = Count {} }

spec fn Count.is_of(self, prompts: [Prompt]) -> Bool {
  @prompts == prompts.size and @plays == prompts.sum(prompt => Int(prompt.plays))
}

spec fn judged(verdict: Verdict, prompts: [Prompt], mix: Mix) -> [Prompt] {
  prompts.filter(prompt => mix.worst_join(prompt) == verdict)
}

// Each count has just the prompts with its verdict, and their plays.
pub spec fn Tally.is_of(self, prompts: [Prompt], mix: Mix) -> Bool {
  @jarring.is_of(judged(:jarring, prompts, mix))
    and @uneven.is_of(judged(:uneven, prompts, mix))
    and @smooth.is_of(judged(:smooth, prompts, mix))
}

pub fn Tally.new(prompts: [Prompt], mix: Mix) -> Tally {
  claim result.is_of(prompts, mix)

  // A prompt counts once, however many of its joins clash.
  claim result.jarring.prompts + result.uneven.prompts + result.smooth.prompts == prompts.size
  claim result.jarring.plays + result.uneven.plays + result.smooth.plays
    == prompts.sum(prompt => Int(prompt.plays))

  var tally = Tally {}
  for prompt in prompts {
    edit count = match mix.judge_prompt(prompt) {
      :jarring => tally.jarring
      :uneven => tally.uneven
      :smooth => tally.smooth
    }

    count.prompts += 1
    count.plays += prompt.plays
  }

  tally
}

pub fn Tally.get(self, verdict: Verdict) -> Count {
  claim if verdict == :jarring { result == @jarring }
  claim if verdict == :uneven { result == @uneven }
  claim if verdict == :smooth { result == @smooth }

  match verdict {
    :jarring => @jarring
    :uneven => @uneven
    :smooth => @smooth
  }
}

pub fn Tally.total(self) -> Count {
  claim result.prompts == @jarring.prompts + @uneven.prompts + @smooth.prompts
  claim result.plays == @jarring.plays + @uneven.plays + @smooth.plays

  Count {
    prompts: @jarring.prompts + @uneven.prompts + @smooth.prompts,
    plays: @jarring.plays + @uneven.plays + @smooth.plays,
  }
}

// A join counts once, however often it's heard.
pub fn count_joins(verdict: Verdict, heard: Map<Join, Int>, mix: Mix) -> Int {
  claim if mix.covers(heard.keys()) {
    result == heard.keys().count(join => mix.judge(join) == verdict)
  }

  heard.count((join, _) => mix.judge(join) == verdict)
}

// How many joins jarred among the originals, how many of those don't today, and how many jar today
// that didn't then.
pub data Progress { at_first: Int, fixed: Int, opened: Int }

pub fn Progress.new(joins: [Join], originals: Mix, today: Mix) -> Progress {
  // The three figures account for all of today's jarring joins.
  claim if originals.covers(joins) and today.covers(joins) {
    result.at_first == joins.count(join => originals.judge(join) == :jarring)
      and result.fixed
        == joins.count(join => originals.judge(join) == :jarring and today.judge(join) != :jarring)
      and result.at_first - result.fixed + result.opened
        == joins.count(join => today.judge(join) == :jarring)
  }

  var progress = Progress { at_first: 0, fixed: 0, opened: 0 }
  for join in joins {
    (jarred, jars) = (originals.judge(join) == :jarring, today.judge(join) == :jarring)
    if jarred { progress.at_first += 1 }
    if jarred and not jars { progress.fixed += 1 }
    if jars and not jarred { progress.opened += 1 }
  }

  progress
}

pub fn most_heard_jarring(prompts: [Prompt], mix: Mix) -> Prompt? {
  claim if result is some(worst) { prompts.has(worst) and mix.worst_join(worst) == :jarring }
  claim every prompt in prompts {
    if mix.worst_join(prompt) == :jarring { result is some(worst) and prompt.plays <= worst.plays }
  }

  prompts.filter(prompt => mix.judge_prompt(prompt) == :jarring).max_by(prompt => prompt.plays)
}
