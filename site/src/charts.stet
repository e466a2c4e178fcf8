// Three charts side by side, with a row for each session and a dot for each clip.
import locale
import ./axis { axis_of }
import ./library { Library }
import ./picker
import ./prompts { ClipId }
import ./sound { Measure }
import ./studio

const row_height = 34

live heights = dot_heights(studio.library)

// A session's clips are spread down its row, so that those that sound alike don't hide each other.
fn dot_heights(library: Library) -> List<F64> {
  List.filled_by(library.clips.size, id => {
    session = library.clips[id].session
    earlier = library.clips[..id].count(clip => clip.session == session)
    count = library.clips.count(clip => clip.session == session)
    F64(row_height) * (F64(session) + 0.12 + 0.76 * (F64(earlier) + 0.5) / F64(count))
  })
}

pub view Charts() {
  // A phone has room for only one chart at a time.
  var shown = Measure.pitch

  <section class="panel" aria-labelledby="charts-title">
    <header>
      <hgroup>
        <h2 id="charts-title">"Every clip, by session"</h2>
        <p>"Click a session to see its prompts. Zero is the house voice."</p>
      </hgroup>
      <ul class="legend">
        <li class="is-jarring">"Retake"</li>
        <li class="is-uneven">"Adjust level"</li>
        <li class="is-fine">"Keep"</li>
      </ul>
    </header>
    <div class="segmented chart-switch" role="group" aria-label="Chart to show">
      for measure in Measure.all {
        <button aria-pressed={@shown == measure} on.click={@shown = measure}>
          {axis_of(measure).title}
        </button>
      }
    </div>
    <div class="charts">
      <Sessions/>
      for measure in Measure.all { <Chart measure={measure} is_shown={@shown == measure}/> }
    </div>
  </section>
}

view Sessions() {
  <div class="sessions">
    for i, session in studio.library.sessions key i {
      <button
        class="session plain"
        style.height="{row_height}px"
        aria-pressed={picker.selection.session == i}
        on.click={picker.toggle_session(i)}
      >
        <span>
          <b>{session.name}</b>
          " {locale.date(session.date, style: :short_month)} {session.date.year}"
        </span>
        <small>{session.quirk.note}</small>
      </button>
    }
  </div>
}

view Chart(measure: Measure, is_shown: Bool) {
  axis = axis_of(measure)

  <div class="chart chart-{measure.name}" class.shown={is_shown}>
    <h3>{axis.title}" "<small>{axis.unit}</small></h3>
    <div class="ticks" aria-hidden="true">
      <span>{axis.less}</span>
      for tick in axis.ticks() {
        <span class="tick" style.left="{axis.place(tick)}%">{axis.signed(tick)}</span>
      }
      <span>{axis.more}</span>
    </div>
    <svg
      height={row_height * studio.library.sessions.size}
      role="img"
      aria-label="{axis.title} of each clip"
    >
      for row in 0..studio.library.sessions.size {
        <rect
          class="band"
          class.chosen={picker.selection.session == row}
          y={row * row_height + 1}
          width="100%"
          height={row_height - 2}
          rx="5"
        />
      }
      for tick in axis.ticks() {
        <line
          class="grid"
          class.house={tick == 0}
          x1="{axis.place(tick)}%"
          x2="{axis.place(tick)}%"
          y2="100%"
        />
      }
      for clip in 0..studio.library.clips.size { <Dot clip={clip} measure={measure}/> }
    </svg>
  </div>
}

view Dot(clip: ClipId, measure: Measure) {
  axis = axis_of(measure)
  reading = studio.mix.sounds[clip].get(measure)

  <circle
    class="dot {studio.fate_of(clip).tone}"
    class.faded={not picker.clips.has(clip)}
    cx="{axis.place(reading)}%"
    cy={@heights[clip]}
    r="4"
    data-tip="“{studio.library.clips[clip].text}” {axis.signed(reading)} {axis.unit}"
  />
}
