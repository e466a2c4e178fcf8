// Puts figures into words.
import ./axis { axis_of }
import ./plan { Plan }
import ./prompts { Join, Mix }
import ./sound { Measure, Sound, Verdict, house_voice }
import ./steps { Remedy }
import ./takes { Change, Source }
import ./tally { Progress }

// Rounding never turns a few into none, or most into all.
pub fn percent(part: Int, whole: Int) -> Text {
  if part == 0 { return "0%" }
  rounded = (part * 200 + whole) / (whole * 2)
  if rounded == 0 { "<1%" } else if rounded == 100 and part < whole { ">99%" } else { "{rounded}%" }
}

expect percent(0, 0) == "0%" and percent(2, 3) == "67%" and percent(5, 5) == "100%"
expect percent(1, 999) == "<1%" and percent(998, 999) == ">99%"

pub table verdict_label(verdict: Verdict) -> Str {
  :jarring => "Jarring"
  :uneven  => "Uneven"
  :smooth  => "Smooth"
}

// Describes the move from one sound to another, as in "2.3 semitones lower".
pub fn change(measure: Measure, from: Sound, to: Sound) -> Text {
  axis = axis_of(measure)
  gap = to.get(measure) - from.get(measure)
  if gap == 0 { return "same {measure.name}" }
  "{axis.digits(gap)} {axis.unit} {if gap < 0 { axis.less } else { axis.more }}"
}

expect change(:pitch, Sound { pitch: 20 }, Sound { pitch: -3 }) == "2.3 semitones lower"
expect change(:speed, Sound { pitch: 20 }, Sound {}) == "same speed"

// What a measurement has to be, as in "a whole number from −50 to +50".
pub fn allowed_values(measure: Measure) -> Text {
  axis = axis_of(measure)
  ends = "from {axis.signed(-axis.reach)} to {axis.signed(axis.reach)}"
  if axis.is_in_tenths { "a number {ends}, in tenths" } else { "a whole number {ends}" }
}

pub fn measurements(sound: Sound) -> Text {
  Measure.all.map(measure => axis_of(measure).reading(sound.get(measure))).join(", ")
}

// What follows a clip's measurements.
pub table take_note(source: Source, is_signed_off: Bool) -> Text {
  :original       | false => ""
  :original       | true  => ", signed off on take 1"
  :later_take(it) | false => ", on take {it.number}"
  :later_take(it) | true  => ", signed off on take {it.number}"
  :previewed      | _     => ", in the preview"
}

// Has a lost take's measurements, so that it can be logged again.
pub fn loss(lost: Change, words: Str) -> Text {
  what = match lost {
    :log(sound) => "Your take of “{words}” at {measurements(sound)}"
    :use(number) => "Your switch of “{words}” to take {number}"
    :delete(number) => "Your deletion of take {number} of “{words}”"
    :sign_off => "Your sign-off of “{words}”"
    :withdraw => "Your withdrawal of the sign-off of “{words}”"
  }

  "{what} was lost. Another tab changed that clip before it could be saved."
}

// Names each jump at a join that's over its limit.
pub fn jumps(join: Join, mix: Mix) -> Text {
  (from, to) = (mix.sounds[join.first], mix.sounds[join.second])
  over = Measure.all.filter(measure => mix.jumps_in(measure, join))
  if over.is_empty() { "smooth" } else { over.map(measure => change(measure, from, to)).join(", ") }
}

pub table list_title(remedy: Remedy) -> Str {
  :retake => "Retakes"
  :level  => "Level adjustments"
}

// What to tell the actor, or the engineer, about one step.
pub fn direction(plan: Plan, turn: Size) -> Text {
  step = plan.steps[turn]
  now = plan.stages[turn].sounds[step.clip]
  if plan.remedy == :level { return "Make it {change(:loudness, now, step.aim)}" }

  model = if step.aim == house_voice { "house voice" } else { "neighbors" }
  "Match {model}: {Measure.all.map(measure => change(measure, now, step.aim)).join(", ")}"
}

// A retake always leaves fewer jarring joins, but one that it opens may be in many prompts.
pub table relief(fewer_prompts: Int) -> Text {
  -1   => "1 more prompt jars"
  0    => "as many prompts jar"
  1    => "1 fewer prompt jars"
  else => "{fewer_prompts.abs()} {if fewer_prompts > 0 { "fewer" } else { "more" }} prompts jar"
}

expect relief(12) == "12 fewer prompts jar" and relief(-3) == "3 more prompts jar"

// What a retake sheet says if it stops short of the whole list.
pub fn left_out(retakes: Int, jarring_joins: Int) -> Text {
  "{retakes.with_noun("retake is", "retakes are")} left out, and "
    + jarring_joins.with_noun("join still jars", "joins still jar")
}

expect left_out(1, 1) == "1 retake is left out, and 1 join still jars"

pub fn progress(made: Progress) -> Text {
  fixed =
    "{made.fixed} of the originals’ {made.at_first.with_noun("jarring join", "jarring joins")}"
  opened = if made.opened == 0 { "none" } else { "{made.opened}" }
  "{fixed} {if made.fixed == 1 { "is" } else { "are" }} fixed, "
    + "and {opened} of today’s {if made.opened <= 1 { "is" } else { "are" }} new."
}

expect progress(Progress { at_first: 2, fixed: 1, opened: 1 })
  == "1 of the originals’ 2 jarring joins is fixed, and 1 of today’s is new."
