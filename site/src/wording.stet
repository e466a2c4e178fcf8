// Puts figures into words.
import ./axis { axis_of }
import ./prompts { Join, Mix }
import ./sound { Measure, Sound, Verdict }

// Rounding never turns a few into none, or most into all.
pub fn percent(part: Int, whole: Int) -> Text {
  if part == 0 { return "0%" }
  rounded = (part * 200 + whole) / (whole * 2)
  if rounded == 0 { "<1%" } else if rounded == 100 and part < whole { ">99%" } else { "{rounded}%" }
}

expect percent(0, 0) == "0%" and percent(2, 3) == "67%" and percent(5, 5) == "100%"
expect percent(1, 999) == "<1%" and percent(998, 999) == ">99%"

pub table verdict_label(verdict: Verdict) -> Str {
  :jarring => "Jarring"
  :uneven  => "Uneven"
  :smooth  => "Smooth"
}

// Describes the move from one sound to another, as in "2.3 semitones lower".
pub fn change(measure: Measure, from: Sound, to: Sound) -> Text {
  axis = axis_of(measure)
  gap = to.get(measure) - from.get(measure)
  if gap == 0 { return "same {measure.name}" }
  "{axis.digits(gap)} {axis.unit} {if gap < 0 { axis.less } else { axis.more }}"
}

expect change(:pitch, Sound { pitch: 20 }, Sound { pitch: -3 }) == "2.3 semitones lower"
expect change(:speed, Sound { pitch: 20 }, Sound {}) == "same speed"

// Names each jump at a join that's over its limit.
pub fn jumps(join: Join, mix: Mix) -> Text {
  (from, to) = (mix.sounds[join.first], mix.sounds[join.second])
  over = Measure.all.filter(measure => mix.jumps_in(measure, join))
  if over.is_empty() { "smooth" } else { over.map(measure => change(measure, from, to)).join(", ") }
}
