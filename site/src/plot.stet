// One measure's dots, and the pointer's gestures on them.
import ./axis { axis_of }
import ./legend { fate_of }
import ./library { Library }
import ./picker
import ./pointer
import ./preview
import ./prompts { ClipId }
import ./sound { Measure }
import ./studio
import ./wording { take_note }

pub const row_height = 34

live heights = dot_heights(studio.library)

// A session's clips are spread down its row, so that those that sound alike don't hide each other.
fn dot_heights(library: Library) -> List<F64> {
  List.filled_by(library.clips.size, id => {
    session = library.clips[id].session
    earlier = library.clips[..id].count(clip => clip.session == session)
    count = library.clips.count(clip => clip.session == session)
    F64(row_height) * (F64(session) + 0.12 + 0.76 * (F64(earlier) + 0.5) / F64(count))
  })
}

fn across(clip: ClipId, measure: Measure) -> F64 {
  axis_of(measure).place(preview.mix.sounds[clip].get(measure))
}

pub view Plot(measure: Measure) {
  axis = axis_of(measure)

  <svg
    class="plot"
    height={row_height * studio.library.sessions.size}
    role="img"
    aria-label="{axis.title} of each clip"
    on.pointerdown={pointer.press(measure, event)}
    on.pointermove={pointer.move(event)}
    on.pointerup={pointer.release(event)}
    on.pointercancel={pointer.cancel()}
  >
    <Backdrop measure={measure}/>
    if picker.selection.brush(measure) is some(range) {
      left = axis.place(range.low)
      <rect
        class="brush"
        x="{left}%"
        width="{axis.place(range.high) - left}%"
        height="100%"
        rx="3"
      />
    }
    if picker.selection.clip is some(clip) { <Links clip={clip} measure={measure}/> }
    for clip in 0..studio.library.clips.size { <Dot clip={clip} measure={measure}/> }
  </svg>
}

view Backdrop(measure: Measure) {
  axis = axis_of(measure)

  for row in 0..studio.library.sessions.size {
    <rect
      class="band"
      class.chosen={picker.selection.session == row}
      y={row * row_height + 1}
      width="100%"
      height={row_height - 2}
      rx="5"
    />
  }
  for tick in axis.ticks() {
    x = axis.place(tick)
    <line class="grid" class.house={tick == 0} x1="{x}%" x2="{x}%" y2="100%"/>
  }
}

// A line to each clip that this one plays beside, which is colored if they clash in this measure.
view Links(clip: ClipId, measure: Measure) {
  live joins = studio.heard.keys().filter(join => join.has(clip))

  for i, join in @joins key i {
    other = join.other(clip)
    <line
      class="tie is-{preview.mix.judge(join).name}"
      class.over={preview.mix.jumps_in(measure, join)}
      x1="{across(clip, measure)}%"
      y1={@heights[clip]}
      x2="{across(other, measure)}%"
      y2={@heights[other]}
    />
  }
}

view Dot(clip: ClipId, measure: Measure) {
  axis = axis_of(measure)
  reading = axis.reading(preview.mix.sounds[clip].get(measure))
  takes = studio.logbook.takes_of(clip)
  note = take_note(preview.source_of(clip), takes.is_signed_off)
  radius = if picker.selection.clip == clip { 7.0 } else { 4.5 }

  if takes.is_signed_off {
    half = radius + 2.0
    <rect
      class="signed-off"
      class.faded={not picker.clips.has(clip)}
      x="{across(clip, measure)}%"
      y={@heights[clip]}
      width={2.0 * half}
      height={2.0 * half}
      rx="1.5"
    />
  }
  <circle
    class="dot {fate_of(clip).tone}"
    class.later-take={takes.in_use != 1}
    class.faded={not picker.clips.has(clip)}
    cx="{across(clip, measure)}%"
    cy={@heights[clip]}
    r={radius}
    data-tip="“{studio.library.clips[clip].text}” {reading}{note}"
    on.pointerdown={pointer.press_dot(clip)}
  />
}
