// The controls in the masthead, which change what's being judged and how strictly.
import icons { Icon }
import widgets/dialog
import widgets/floating
import widgets/menus
import widgets/toasts
import ./axis { axis_of }
import ./saved_settings
import ./saved_takes
import ./sound { Limits, Measure }
import ./studio

pub view Controls() {
  <div class="row">
    <menus.Popover popup_label="Limits" placement={floating.Placement { align: :end }}>
      view label() { <Icon name={icons.sliders_horizontal}/>"Clash limits" }
      <div class="stack">
        <p class="muted">
          "Two clips that play one after the other clash if they differ by more than this."
        </p>
        for measure in Measure.all { <LimitSlider measure={measure}/> }
        <button
          class="small"
          disabled={saved_settings.limits == Limits {}}
          on.click={saved_settings.reset_limits()}
        >
          "Use the usual limits"
        </button>
      </div>
    </menus.Popover>
    <button on.click={ask_to_invent()}><Icon name={icons.dices}/>"Invent new recordings"</button>
  </div>
}

view LimitSlider(measure: Measure) {
  axis = axis_of(measure)
  limit = saved_settings.limits.get(measure)
  amount = "{axis.digits(limit)} {axis.unit}"

  <label>
    "{axis.title}: {amount}"
    <input
      type="range"
      aria-label="{axis.title} limit"
      aria-valuetext={amount}
      min="1"
      max={axis.reach}
      value={limit}
      on.input={saved_settings.set_limit(measure, value)}
    />
  </label>
}

// The question is about what's saved, even if this tab was frozen while another changed that.
fn catch_up() {
  saved_settings.catch_up()
  saved_takes.catch_up()
}

// The seed of the library that this tab last asked about leaving.
var asked_about: u32? = none

action ask_to_invent() {
  skip if running

  catch_up()
  if studio.recorded.is_empty() { return invent_another() }

  @asked_about = saved_settings.seed
  detail = "You have takes or sign-offs for {studio.recorded.size.with_noun("clip", "clips")}. "
    + "The new recordings start without them, and only Undo, while it shows, brings them back."
  if await dialog.confirm(
    "Leave these recordings?",
    detail,
    accept: "Invent",
    is_destructive: true,
  ) {
    catch_up()
    if @asked_about == saved_settings.seed { invent_another() }
  }
}

// A yes wouldn't be about the library that another tab has opened since.
task withdraw_question {
  run while @asked_about != saved_settings.seed

  ask_to_invent.stop()
}

// The seed of the library that this tab invented last.
var invented: u32? = none

action invent_another() {
  restart if running

  seed = saved_settings.invent_library()
  @invented = seed
  if await toasts.show_with_button("Every clip has new measurements.", "Undo") {
    saved_settings.undo_library(seed)
  }
}

// Once another tab has changed the library, this one's Undo goes for good.
task withdraw_undo {
  run while @invented != saved_settings.seed

  invent_another.stop()
}
