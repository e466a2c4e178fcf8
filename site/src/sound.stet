// How a clip sounds, and when two sounds clash.
import json { Json }

// A distance from the house voice, which the first session set. No voice comes near these bounds.
pub type Offset = Int where -10_000 <= it <= 10_000

// Loudness is in tenths of a decibel, pitch in tenths of a semitone, and speed in words a minute.
pub data Sound { loudness: Offset = 0, pitch: Offset = 0, speed: Offset = 0 }
pub Sound is Json

pub const house_voice = Sound {}

// The widest gaps that go unnoticed at a join, in the same units as a Sound.
pub data Limits { loudness: Size = 30, pitch: Size = 15, speed: Size = 16 }
pub Limits is Json

pub type Measure = loudness | pitch | speed

// A join is jarring if it needs the actor, and uneven if a level adjustment is enough.
pub type Verdict = jarring | uneven | smooth

pub fn Sound.get(self, measure: Measure) -> Int {
  match measure {
    :loudness => @loudness
    :pitch => @pitch
    :speed => @speed
  }
}

pub fn Limits.get(self, measure: Measure) -> Size {
  match measure {
    :loudness => @loudness
    :pitch => @pitch
    :speed => @speed
  }
}

pub fn Limits.set(edit self, measure: Measure, limit: Size) {
  match measure {
    :loudness => @loudness = limit
    :pitch => @pitch = limit
    :speed => @speed = limit
  }
}

pub fn Limits.is_exceeded(self, measure: Measure, a: Sound, b: Sound) -> Bool {
  (a.get(measure) - b.get(measure)).abs() > @get(measure)
}

pub fn Limits.judge(self, a: Sound, b: Sound) -> Verdict {
  spec is_same_delivery =
    -@pitch <= a.pitch - b.pitch <= @pitch and -@speed <= a.speed - b.speed <= @speed
  spec is_same_level = -@loudness <= a.loudness - b.loudness <= @loudness
  claim (result == :jarring) == not is_same_delivery
  claim (result == :uneven) == (is_same_delivery and not is_same_level)

  if @is_exceeded(:pitch, a, b) or @is_exceeded(:speed, a, b) { return :jarring }
  if @is_exceeded(:loudness, a, b) { :uneven } else { :smooth }
}
