// Prompts, and the joins that they make between clips.
import ./sound { Limits, Measure, Sound, Verdict }

// A clip's position in the library.
pub type ClipId = Size

// One clip that plays straight after another. Many prompts may share a join.
pub data Join { first: ClipId, second: ClipId }

pub fn Join.has(self, clip: ClipId) -> Bool { @first == clip or @second == clip }

pub fn Join.other(self, clip: ClipId) -> ClipId {
  if @first == clip { @second } else { @first }
}

// `plays` is how many times children hear the prompt in a week.
pub data Prompt { game: Text, clips: List<ClipId>, plays: u32 }

pub spec fn Prompt.plays_together(self, join: Join) -> Bool {
  any i in 1..@clips.size { @clips[i - 1] == join.first and @clips[i] == join.second }
}

// A prompt may play the same join more than once.
spec fn Prompt.times_played(self, join: Join) -> Int {
  range_list(1, @clips.size).count(i => @clips[i - 1] == join.first and @clips[i] == join.second)
}

pub fn Prompt.joins(self) -> List<Join> {
  claim every join: Join { result.has(join) == @plays_together(join) }
  claim every join: Join { result.count(it => it == join) == @times_played(join) }
  claim result.size == max(@clips.size - 1, 0)
  claim every i in 1..@clips.size {
    result[i - 1] == Join { first: @clips[i - 1], second: @clips[i] }
  }

  var joins = List<Join>()
  for i in 1..@clips.size { joins.push(Join { first: @clips[i - 1], second: @clips[i] }) }
  joins
}

spec fn weekly_plays(join: Join, prompts: [Prompt]) -> Int {
  prompts.sum(prompt => prompt.plays * prompt.times_played(join))
}

// Returns each join that children hear, with how many times they hear it in a week. Everything that
// looks for clashes looks only at these.
pub fn heard_joins(prompts: [Prompt]) -> Map<Join, Int> {
  claim every join: Join {
    result.has(join) == any prompt in prompts { prompt.plays_together(join) }
  }

  claim every join: Join { (result.get(join) else 0) == weekly_plays(join, prompts) }

  var heard = Map<Join, Int>()
  for done, prompt in prompts {
    joins = prompt.joins()
    for at, join in joins {
      // Each count has the earlier prompts, and as much of this one as has been read.
      invariant every other: Join {
        (heard.get(other) else 0)
          == weekly_plays(other, prompts[..done])
            + prompt.plays * joins[..at].count(it => it == other)
      }

      heard.get_or_insert(join, 0) += prompt.plays
    }
  }

  heard
}

// How every clip sounds at one time, and the limits that its joins are held to.
pub data Mix { sounds: List<Sound>, limits: Limits }

pub spec fn Mix.covers(self, joins: [Join]) -> Bool {
  every join in joins { join.first < @sounds.size and join.second < @sounds.size }
}

pub fn Mix.with_sound(take self, clip: ClipId, sound: Sound) -> Mix {
  claim result.limits == old @limits and result.sounds == (old @sounds).with_item_at(clip, sound)

  @sounds[clip] = sound
  self
}

pub fn Mix.judge(self, join: Join) -> Verdict {
  @limits.judge(@sounds[join.first], @sounds[join.second])
}

pub fn Mix.jumps_in(self, measure: Measure, join: Join) -> Bool {
  spec gap = @sounds[join.first].get(measure) - @sounds[join.second].get(measure)
  claim result == not (-@limits.get(measure) <= gap <= @limits.get(measure))

  @limits.is_exceeded(measure, @sounds[join.first], @sounds[join.second])
}

// Some two clips that the prompt plays one after the other make a join with this verdict.
spec fn Mix.has_join(self, verdict: Verdict, clips: [ClipId]) -> Bool {
  any i in 1..clips.size {
    clips[i - 1] < @sounds.size
      and clips[i] < @sounds.size
      and @limits.judge(@sounds[clips[i - 1]], @sounds[clips[i]]) == verdict
  }
}

pub spec fn Mix.worst_join(self, prompt: Prompt) -> Verdict {
  opaque

  if @has_join(:jarring, prompt.clips) { return :jarring }
  if @has_join(:uneven, prompt.clips) { :uneven } else { :smooth }
}

// A prompt is as bad as its worst join.
pub fn Mix.judge_prompt(self, prompt: Prompt) -> Verdict {
  require every clip in prompt.clips { clip < @sounds.size }
  spec clips = prompt.clips
  claim (result == :smooth) == every i in 1..clips.size {
    @limits.judge(@sounds[clips[i - 1]], @sounds[clips[i]]) == :smooth
  }

  claim (result == :jarring) == any i in 1..clips.size {
    @limits.judge(@sounds[clips[i - 1]], @sounds[clips[i]]) == :jarring
  }

  claim result == @worst_join(prompt)

  joins = prompt.joins()
  if joins.any(join => @judge(join) == :jarring) { return :jarring }
  if joins.any(join => @judge(join) == :uneven) { :uneven } else { :smooth }
}
