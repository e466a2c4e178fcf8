// One prompt, close up: how each measure steps from clip to clip, and what will fix each join.
import icons { Icon }
import locale
import widgets/dialog
import ./axis { axis_of }
import ./plan { Plan }
import ./preview
import ./prompts { ClipId, Join, Prompt }
import ./sentence { Sentence }
import ./sound { Measure }
import ./studio
import ./wording { change, verdict_label }

pub view CloseUp(prompt: Prompt, on.close) {
  <dialog.Dialog class="close-up" aria-labelledby="close-up-title" on.close={on.close()}>
    <header>
      <hgroup>
        <h2 id="close-up-title">"“{studio.library.sentence(prompt.clips)}”"</h2>
        <p>
          "Children hear this {Int(prompt.plays).with_commas()} times a week, in {prompt.game}."
        </p>
      </hgroup>
      <button class="ghost icon" aria-label="Close" on.click={on.close()}>
        <Icon name={icons.x}/>
      </button>
    </header>
    <div class="score">
      <div class="takes">
        for i, clip in prompt.clips key i { <ClipLabel clip={clip}/> }
      </div>
      for measure in Measure.all { <Contour prompt={prompt} measure={measure}/> }
    </div>
    <ul class="stories">
      for i, join in prompt.joins() key i { <Story join={join}/> }
    </ul>
  </dialog.Dialog>
}

view ClipLabel(clip: ClipId) {
  session = studio.library.session_of(clip)
  source = match preview.source_of(clip) {
    :original => locale.date(session.date)
    :later_take(it) => "take {it.number}"
    :previewed => "previewed"
  }

  <div>
    <b>{studio.library.clips[clip].text}</b>
    <small>" {session.name}, {source}"</small>
  </div>
}

view Contour(prompt: Prompt, measure: Measure) {
  axis = axis_of(measure)
  sounds = prompt.clips.map(clip => preview.mix.sounds[clip])
  width = 100.0 / F64(sounds.size)

  // The bottom quarter is kept for the labels.
  heights = sounds.map(sound => 75.0 - 0.72 * axis.place(sound.get(measure)))

  <h3>
    {axis.title}<small>" limit {axis.digits(preview.mix.limits.get(measure))} {axis.unit}"</small>
  </h3>
  <svg class="contour-{measure.name}" height="104">
    for i, y in heights key i {
      <line
        class="take"
        x1="{width * F64(i) + 2.0}%"
        x2="{width * F64(i + 1) - 2.0}%"
        y1="{y}%"
        y2="{y}%"
      />
    }
    for i, join in prompt.joins() key i {
      x = width * F64(i + 1)
      <g
        class="gap is-{preview.mix.judge(join).name}"
        class.over={preview.mix.jumps_in(measure, join)}
      >
        <line x1="{x - 2.0}%" x2="{x + 2.0}%" y1="{heights[i]}%" y2="{heights[i + 1]}%"/>
        <text x="{x}%" y="92%">{change(measure, sounds[i], sounds[i + 1])}</text>
      </g>
    }
  </svg>
}

view Story(join: Join) {
  verdict = preview.mix.judge(join)

  <li>
    <Sentence clips={[join.first, join.second]}/>
    <span class="verdict is-{verdict.name}">{verdict_label(verdict)}</span>
    <p>"{later_sounds(join) else time_apart(join)} {cure(join)}"</p>
  </li>
}

// Neither a later take nor a previewed sound was recorded on its session's date.
fn later_sounds(join: Join) -> Text? {
  named = [join.first, join.second].filter_map(clip => {
    words = studio.library.clips[clip].text
    match preview.source_of(clip) {
      :original => none
      :later_take(it) => "“{words}” is on take {it.number}"
      :previewed => "“{words}” is previewed"
    }
  })

  if named.is_empty() { none } else { "{named.join(", and ")}." }
}

fn time_apart(join: Join) -> Text {
  first = studio.library.session_of(join.first).date
  second = studio.library.session_of(join.second).date
  if first == second { return "Recorded on the same day." }
  "Recorded {first.months_until(second).abs().with_noun("month", "months")} apart."
}

fn cure(join: Join) -> Text {
  match preview.mix.judge(join) {
    :jarring => step_that_fixes(join, studio.retakes, "Retake")
    :uneven => step_that_fixes(join, preview.levels, "Level adjustment")
    :smooth if studio.today.judge(join) == :smooth => "There’s nothing to fix."
    :smooth => "The preview fixed it."
  }
}

// `name` is what the list calls its steps.
fn step_that_fixes(join: Join, plan: Plan, name: Str) -> Text {
  turn = plan.steps.find_where(step => step.fixes.has(join))
    else return "It’s left over at the end of the list."
  effect = if plan.stages[turn + 1].judge(join) == :uneven {
    "stops it jarring but leaves it uneven"
  } else {
    "fixes it"
  }

  "{name} {turn + 1}, of “{studio.library.clips[plan.steps[turn].clip].text}”, {effect}."
}
