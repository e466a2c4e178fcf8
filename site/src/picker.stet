// The selection, which the charts, the lists and the table of prompts all share.
import browser
import widgets/range_slider { Range }
import ./axis { axis_of }
import ./preview
import ./prompts { ClipId }
import ./selection { Selection }
import ./sound { Measure }
import ./studio

pub var selection = Selection {}

pub live clips = @selection.clips(studio.library, preview.mix)
pub live is_narrowed = @selection != Selection {}

// Picking a clip replaces the selection, and selecting anything else lets the clip go.
pub fn pick_clip(clip: ClipId) { @selection = Selection { clip } }

pub fn toggle_clip(clip: ClipId) {
  if @selection.clip == clip { clear() } else { pick_clip(clip) }
}

pub fn toggle_session(session: Size) {
  @selection.clip = none
  @selection.session = if @selection.session == session { none } else { session }
}

pub fn brush(measure: Measure, range: Range) {
  @selection.clip = none
  @selection.ranges[Int(measure)] = range
}

pub fn restore(earlier: Selection) { @selection = earlier }

pub fn clear() { @selection = Selection {} }

// A chart's brush as a slider, for fine adjustment and for the keyboard.
pub view BrushSlider(measure: Measure) {
  var thumbs = List<HTMLInputElement>()

  live range = @selection.ranges[Int(measure)]

  // The widget has no parameter for what its thumbs say, and their own values may be in tenths.
  task describe_thumbs {
    run while not @thumbs.is_empty()
    restart on @range

    @thumbs[0].set_attribute("aria-valuetext", axis_of(measure).reading(@range.low))
    @thumbs[1].set_attribute("aria-valuetext", axis_of(measure).reading(@range.high))
  }

  axis = axis_of(measure)

  // allow(old-index): Each measure always has the same place in the list.
  <range_slider.Slider
    aria-label="{axis.title} brush"
    low_label="{axis.title} from"
    high_label="{axis.title} to"
    min={-axis.reach}
    max={axis.reach}
    value={edit @selection.ranges[Int(measure)]}
    on.mount={@thumbs = element.query_selector_all("input")}
    on.input={@selection.clip = none}
  />
}
