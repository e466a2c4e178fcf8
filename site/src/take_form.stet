// The form for a new take's measurements, which says what the take would do before it's saved.
import ./axis { axis_of }
import ./prompts { ClipId }
import ./saved_takes
import ./sound { Measure, Sound }
import ./steps { try_take }
import ./studio
import ./wording { allowed_values }

// `typed` is none, and the fields follow the clip's aim, until one of them is changed.
pub view TakeForm(seed: u32, clip: ClipId, edit typed: List<Text>?) {
  var is_saved = false

  live takes = studio.logbook.takes_of(clip)
  live start =
    studio.retakes.steps.first_where(step => step.clip == clip)?.aim else studio.today.sounds[clip]
  live entries = @typed else Measure.all.map(it => axis_of(it).signed(@start.get(it)))
  live values = Measure.all.map(it => axis_of(it).value_of(@entries[Int(it)]))
  live sound = sound_of(@values)

  fn enter(measure: Measure, text: Str) {
    var changed = copy @entries
    changed[Int(measure)] = text
    @typed = changed
  }

  fn save() {
    if @values.find_where(value => value is none) is some(wrong) {
      return Window.focus("take-{Measure.all[wrong].name}")
    }

    @is_saved =
      saved_takes.change_takes(seed, clip, :log(@sound else panic("every field was read")))
    if not @is_saved { return }
    @typed = none
    Window.focus("log-another")
  }

  fn start_another() {
    @is_saved = false
    Window.focus("take-loudness")
  }

  if @takes.is_signed_off { return }

  // The form goes once it's saved, so that a second press can't log the clip's next aim as a take.
  if @is_saved {
    <div class="row">
      <button id="log-another" aria-describedby="take-in-use" on.click={start_another()}>
        "Log another take"
      </button>
      <span id="take-in-use">"Take {@takes.in_use} is now in use."</span>
    </div>
  } else {
    <form aria-labelledby="take-form-title" on.submit={save()}>
      <h3 id="take-form-title">"Log take {@takes.next_number()}"</h3>
      <div class="fields">
        for measure in Measure.all {
          <Field
            measure={measure}
            text={@entries[Int(measure)]}
            is_refused={@values[Int(measure)] is none}
            on.enter={enter(measure, value)}
          />
        }
      </div>
      <footer>
        <p class="outcome" role="status">{outcome(clip, @sound)}</p>
        <button class="primary">"Save take"</button>
      </footer>
    </form>
  }
}

fn sound_of(values: [Int?]) -> Sound? {
  Sound {
    loudness: try values[Int(Measure.loudness)],
    pitch: try values[Int(Measure.pitch)],
    speed: try values[Int(Measure.speed)],
  }
}

fn outcome(clip: ClipId, sound: Sound?) -> Text {
  entered = sound else return "Correct the measurements to see what this take would fix."
  step = try_take(clip, entered, studio.retakes.joins, studio.today)
  "This take fixes {step.fixes.size.with_noun("jarring join", "jarring joins")}, and opens {step.opens.size}."
}

// It doesn't ask for a phone's number pad, since some of those have no minus sign.
view Field(measure: Measure, text: Str, is_refused: Bool, on.enter: Text) {
  axis = axis_of(measure)

  <div class="field-{measure.name}">
    <label>
      <span>"{axis.title} "<span class="unit">"({axis.unit})"</span></span>
      <input
        id="take-{measure.name}"
        autocomplete="off"
        aria-invalid={is_refused}
        aria-describedby="take-{measure.name}-refusal"
        value={text}
        on.input={on.enter(value)}
      />
    </label>
    <small id="take-{measure.name}-refusal" class="refusal danger" aria-live="polite">
      if is_refused { "Enter {allowed_values(measure)}." }
    </small>
  </div>
}
