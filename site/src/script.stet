// The app's script: what the actor said at each session, and how the games put that together.
import time

// A place in a sentence, which any clip of that part can fill.
pub type Part =
  | find
  | does
  | praise
  | found
  | count
  | letter_task
  | good_night
  | animal
  | habit
  | color
  | shape
  | number
  | thing
  | letter
  | sleeper

pub data Batch { part: Part, lines: List<Text> }
pub data Booking { name: Text, date: time.Date, batches: List<Batch> }

// A game plays every way of filling `parts`. `plays` is a week's count for a typical one of them.
pub data Pattern { game: Text, parts: List<Part>, plays: F64 }

pub const patterns: List<Pattern> = [
  Pattern { game: "Safari", parts: [:find, :animal], plays: 900.0 },
  Pattern { game: "Safari", parts: [:praise, :found, :animal], plays: 500.0 },
  Pattern { game: "Quiz", parts: [:does, :animal, :habit], plays: 140.0 },
  Pattern { game: "Shapes", parts: [:find, :color, :shape], plays: 160.0 },
  Pattern { game: "Counting", parts: [:count, :number, :thing], plays: 260.0 },
  Pattern { game: "Letters", parts: [:letter_task, :letter], plays: 700.0 },
  Pattern { game: "Bedtime", parts: [:good_night, :sleeper], plays: 1100.0 },
]

pub const bookings: List<Booking> = [
  booking("Launch", "2025-02-11", [
    batch(:find, ["Where is the", "Tap the"]),
    batch(:animal, ["lion", "zebra", "monkey", "elephant", "giraffe", "hippo"]),
    batch(:praise, ["Well done!"]),
    batch(:found, ["You found the"]),
  ]),
  booking("Shapes", "2025-04-03", [
    batch(:color, ["red", "blue", "yellow", "green"]),
    batch(:shape, ["circle", "square", "triangle", "star"]),
    batch(:thing, ["balloons", "buttons"]),
  ]),
  booking("Farm", "2025-06-19", [
    batch(:animal, ["cow", "pig", "sheep", "duck", "horse", "goat"]),
    batch(:thing, ["apples", "carrots"]),
    batch(:count, ["Can you count"]),
    batch(:praise, ["Hooray!"]),
  ]),
  booking("Numbers", "2025-09-08", [
    batch(:count, ["I can see"]),
    batch(:number, ["two", "three", "four", "five", "six"]),
    batch(:thing, ["socks"]),
    batch(:shape, ["heart"]),
  ]),
  booking("Alphabet", "2025-11-25", [
    batch(:letter_task, ["Trace the letter", "Which word starts with"]),
    batch(:letter, ["A", "B", "C", "D", "M", "P", "S", "T"]),
  ]),
  booking("Bedtime", "2026-01-15", [
    batch(:good_night, ["Good night,", "Sleep tight,", "Sweet dreams,"]),
    batch(:sleeper, ["little bear", "sleepy owl", "baby bunny", "Mr. Moon"]),
  ]),
  booking("Ocean", "2026-03-30", [
    batch(:find, ["Can you spot the"]),
    batch(:animal, ["whale", "octopus", "crab", "dolphin", "turtle", "seahorse"]),
    batch(:thing, ["shells"]),
    batch(:color, ["purple"]),
  ]),
  booking("Quiz", "2026-06-09", [
    batch(:does, ["Does the"]),
    batch(:habit, ["live in water?", "have a tail?", "lay eggs?", "eat grass?"]),
    batch(:praise, ["That's right!"]),
  ]),
  booking("Snow", "2026-09-17", [
    batch(:animal, ["penguin", "walrus", "seal", "polar bear", "reindeer", "puffin"]),
    batch(:color, ["white"]),
    batch(:thing, ["snowflakes"]),
  ]),
  booking("Extras", "2026-12-02", [
    batch(:find, ["Show me the"]),
    batch(:number, ["seven", "eight", "nine", "ten"]),
    batch(:letter, ["F", "R", "W"]),
    batch(:shape, ["diamond"]),
  ]),
]

fn booking(name: Str, day: Str, batches: List<Batch>) -> Booking {
  Booking { name, date: time.Date.parse(day) else panic("the script has a bad date"), batches }
}

fn batch(part: Part, lines: List<Text>) -> Batch { Batch { part, lines } }
