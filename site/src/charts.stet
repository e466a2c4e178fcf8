// Three charts side by side, with a row for each session and a dot for each clip.
import locale
import ./axis { axis_of }
import ./finder { Finder }
import ./legend { Legend }
import ./picker
import ./plot { Plot, row_height }
import ./sound { Measure }
import ./studio

pub view Charts() {
  // A phone has room for only one chart at a time.
  var shown = Measure.pitch

  <section class="panel" aria-labelledby="charts-title">
    <header>
      <hgroup>
        <h2 id="charts-title">"Every clip, by session"</h2>
        <p>
          "Drag across a chart, or click a session or a dot. Zero is the house voice, set at launch."
        </p>
      </hgroup>
      <Legend/>
    </header>
    <div class="segmented chart-switch" role="group" aria-label="Chart to show">
      for measure in Measure.all {
        <button aria-pressed={@shown == measure} on.click={@shown = measure}>
          {axis_of(measure).title}
        </button>
      }
    </div>
    <div class="charts">
      <Sessions/>
      for measure in Measure.all { <Chart measure={measure} is_shown={@shown == measure}/> }
    </div>
    <Finder/>
  </section>
}

view Sessions() {
  <div class="sessions">
    for i, session in studio.library.sessions key i {
      <button
        class="session plain"
        style.height="{row_height}px"
        aria-pressed={picker.selection.session == i}
        on.click={picker.toggle_session(i)}
      >
        <span>
          <b>{session.name}</b>
          " {locale.date(session.date, style: :short_month)} {session.date.year}"
        </span>
        <small>{session.quirk.note}</small>
      </button>
    }
  </div>
}

view Chart(measure: Measure, is_shown: Bool) {
  axis = axis_of(measure)

  <div
    class="chart chart-{measure.name}"
    class.shown={is_shown}
    class.brushed={picker.selection.brush(measure) is not none}
  >
    <h3>{axis.title}" "<small>{axis.unit}</small></h3>
    <div class="ticks" aria-hidden="true">
      <span>{axis.less}</span>
      for tick in axis.ticks() {
        <span class="tick" style.left="{axis.place(tick)}%">{axis.signed(tick)}</span>
      }
      <span>{axis.more}</span>
    </div>
    <Plot measure={measure}/>
    <picker.BrushSlider measure={measure}/>
  </div>
}
