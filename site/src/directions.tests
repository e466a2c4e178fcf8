// Does what the directions say, knowing only their words, as the actor and the engineer would.
import ./plan { Plan }
import ./prompts { Join, Mix }
import ./sound { Limits, Sound }
import ./steps { Remedy }
import ./wording

// Makes each change that the words ask for, such as "1.5 dB quieter", and no other.
pub fn carry_out(edit sound: Sound, direction: Str) {
  words = direction.replace(",", " ").split(' ').list()
  for at, word in words {
    amount = word.replace(".", "").to_int() else continue
    match words[at + 1..] {
      ["dB", "louder", ..] => sound.loudness += amount
      ["dB", "quieter", ..] => sound.loudness -= amount
      ["semitones", "higher", ..] => sound.pitch += amount
      ["semitones", "lower", ..] => sound.pitch -= amount
      ["wpm", "faster", ..] => sound.speed += amount
      ["wpm", "slower", ..] => sound.speed -= amount
      else => panic("a number in a direction has no unit")
    }
  }
}

test "a list's directions lead to just the sounds that it supposes" (
  readings: List<(i8, i8, i8)>,
  remedy: Remedy,
) {
  var sounds = readings.map(it => Sound { loudness: it.0, pitch: it.1 / 8, speed: it.2 / 8 })
  sounds.truncate(8)
  var heard = Map<Join, Int>()
  for clip in 1..sounds.size { heard[Join { first: clip / 2, second: clip }] = 1 }

  plan = Plan(remedy, heard, Mix { sounds, limits: Limits {} })
  for turn, step in plan.steps {
    carry_out(edit sounds[step.clip], wording.direction(plan, turn))
    expect sounds == plan.stages[turn + 1].sounds
  }
}
