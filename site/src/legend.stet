// What a dot's color and marks mean, and which color each clip gets.
import ./preview
import ./prompts { ClipId }
import ./studio

// `tone` is a class in style.css.
pub table Fate | label: Str        | tone: Literal {
  retake       | "Retake"          | "is-jarring"
  level        | "Adjust level"    | "is-uneven"
  left_over    | "Left over"       | "is-left-over"
  keep         | "Keep"            | "is-fine"
  changed      | "Done in preview" | "is-smooth"
}

live leftovers = studio.retakes.leftovers()

// A clip is known by the next thing that's to be done to it.
pub fn fate_of(clip: ClipId) -> Fate {
  retake = studio.retakes.steps.find_where(step => step.clip == clip)
  level = preview.levels.steps.find_where(step => step.clip == clip)
  if retake is some(turn) and turn >= preview.retakes_done { return :retake }
  if level is some(turn) and turn >= preview.levels_done { return :level }
  if @leftovers.any(join => join.has(clip)) { return :left_over }
  if retake is none and level is none { :keep } else { :changed }
}

pub view Legend() {
  <ul class="legend">
    for fate in Fate.all { <li class={fate.tone}>{fate.label}</li> }
    <li class="later-take">"Later take"</li>
    <li class="signed-off">"Signed off"</li>
  </ul>
}
