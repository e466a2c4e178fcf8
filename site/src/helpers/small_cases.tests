// Draws the small libraries and logbooks that the rules are tested on.
import random { Rng }
import ../logbook { Logbook }
import ../prompts { Mix, Prompt }
import ../sound { Limits, Sound }
import ../takes { Change }

// A few clips, so that ties, repeats and clips that follow themselves are all common.
pub fn small_script(seed: u32) -> (List<Prompt>, Mix) {
  var rng = random.new(seed)
  sounds = List.filled_by(7, _ => Sound {
    loudness: rng.between(-4, 4),
    pitch: rng.between(-3, 3),
    speed: rng.between(-2, 2),
  })

  prompts = List.filled_by(rng.below(9), _ => Prompt {
    game: "Test",
    clips: List.filled_by(rng.below(5), _ => Size(rng.below(7))),
    plays: u32(rng.below(3)),
  })

  tight = Limits { loudness: rng.below(4), pitch: rng.below(4), speed: rng.below(4) }
  (prompts, Mix { sounds, limits: tight })
}

pub fn small_change(edit rng: Rng) -> Change {
  match rng.below(7) {
    0 => :sign_off
    1 => :withdraw
    2 => :use(rng.below(4))
    3 => :delete(rng.below(4))
    else => :log(Sound { pitch: rng.between(-3, 3), speed: rng.between(-2, 2) })
  }
}

// Tries some changes, of which many are refused.
pub fn small_logbook(seed: u32) -> Logbook {
  var rng = random.new(seed), logbook = Logbook {}
  for _ in 0..rng.below(20) {
    change = small_change(edit rng)
    _ = logbook.apply(rng.below(7), change, Moment.epoch())
  }

  logbook
}
