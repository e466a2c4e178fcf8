// Invents a library of recordings for the script. The same seed always gives the same library.
import random { Rng }
import time
import ./prompts { ClipId, Mix, Prompt }
import ./script { Part, Pattern }
import ./sound { Limits, Sound }

// What was different about a session, and how far that took its clips from the house voice.
pub table Quirk  | note: Str             | drift: Sound {
  reference      | "Set the house voice" | Sound {}
  on_form        | "On form"             | Sound {}
  hushed         | "Hushed on purpose"   | Sound { loudness: -50, pitch: -24, speed: -32 }
  head_cold      | "Head cold"           | Sound { loudness: -8, pitch: -24, speed: -6 }
  rushed         | "Running late"        | Sound { pitch: 4, speed: 26 }
  excited        | "Too much coffee"     | Sound { loudness: 18, pitch: 22, speed: 8 }
  new_microphone | "New microphone"      | Sound { loudness: 46 }
  home_booth     | "Recorded at home"    | Sound { loudness: -40 }
}

pub data Session { name: Text, date: time.Date, quirk: Quirk }

// `session` is a position in the library's sessions, and `sound` is the original, take 1.
pub data Clip { text: Text, part: Part, session: Size, sound: Sound }

pub data Library { sessions: List<Session>, clips: List<Clip>, prompts: List<Prompt> }

pub fn Library.mix(self, limits: Limits) -> Mix {
  Mix { sounds: @clips.map(clip => clip.sound), limits }
}

pub fn Library.session_of(self, clip: ClipId) -> Session { @sessions[@clips[clip].session] }

pub fn Library.sentence(self, clips: [ClipId]) -> Text {
  clips.map(clip => @clips[clip].text).join(" ")
}

// Each clip's words, which are the same in every library.
pub const clip_words: List<Text> = invent(0).clips.map(clip => clip.text)

pub fn invent(seed: Int) -> Library {
  var rng = random.new(seed)
  sessions = invent_sessions(edit rng)
  clips = invent_clips(edit rng, sessions)

  // Children have favorites, so a clip that they like lifts every prompt that it's in.
  appeal = List.filled_by(clips.size, _ => (0.5 * bounded_normal(edit rng)).exp())
  prompts = script.patterns.flat_map(pattern => prompts_for(pattern, clips, appeal))
  Library { sessions, clips, prompts }
}

// The first session and the bedtime one always go as planned. The others draw lots.
fn invent_sessions(edit rng: Rng) -> List<Session> {
  var lots: List<Quirk> = [:head_cold, :rushed, :excited, :new_microphone, :home_booth]
  lots.grow_by(script.bookings.size - lots.size - 2, :on_form)
  rng.shuffle(edit lots)

  var sessions = List<Session>()
  for booking in script.bookings {
    is_bedtime = booking.batches.any(batch => batch.part == :good_night)
    quirk = if sessions.is_empty() {
      Quirk.reference
    } else if is_bedtime {
      Quirk.hushed
    } else {
      lots.pop() else panic("there's a lot for each of the other sessions")
    }

    sessions.push(Session { name: booking.name, date: booking.date, quirk })
  }

  sessions
}

fn invent_clips(edit rng: Rng, sessions: [Session]) -> List<Clip> {
  var clips = List<Clip>()
  for session, booking in script.bookings {
    usual = vary(edit rng, sessions[session].quirk.drift, spread: 0.4)
    for batch in booking.batches {
      for text in batch.lines {
        clips.push(Clip { text, part: batch.part, session, sound: vary(edit rng, usual) })
      }
    }
  }

  clips
}

fn vary(edit rng: Rng, sound: Sound, spread: F64 = 1.0) -> Sound {
  Sound {
    loudness: sound.loudness + wobble(edit rng, 6.5 * spread),
    pitch: sound.pitch + wobble(edit rng, 3.0 * spread),
    speed: sound.speed + wobble(edit rng, 3.2 * spread),
  }
}

fn wobble(edit rng: Rng, deviation: F64) -> Int {
  (deviation * bounded_normal(edit rng)).round().to_int() else panic("a wobble is small")
}

// The tails are cut off, so that every clip fits on the charts.
fn bounded_normal(edit rng: Rng) -> F64 { rng.normal().clamp(-2.5, 2.5) }

fn prompts_for(pattern: Pattern, clips: [Clip], appeal: [F64]) -> List<Prompt> {
  var sentences: List<List<ClipId>> = [[]]
  for part in pattern.parts {
    var longer = List<List<ClipId>>()
    for start in sentences {
      for id, clip in clips {
        if clip.part == part { longer.push(start + [id]) }
      }
    }

    sentences = longer
  }

  sentences.map(sentence => {
    var plays = pattern.plays
    for clip in sentence { plays *= appeal[clip] }
    Prompt {
      game: pattern.game,
      clips: sentence,
      plays: u32(plays.ceil().to_int() else panic("plays are few")),
    }
  })
}
