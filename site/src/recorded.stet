// What's been recorded so far, and what each take has fixed.
import ./clip_row { About, ClipRow, Credit, TakesButton }
import ./picker
import ./prompts { ClipId }
import ./studio
import ./tally { Progress }
import ./wording

pub view Recorded() {
  live progress = Progress(studio.retakes.joins, studio.originals, studio.today)

  <p class="progress">{wording.progress(@progress)}</p>
  if studio.recorded.is_empty() {
    <p class="how-to-begin">
      "Nothing is recorded yet. To begin, press Log beside a retake, or pick any clip and press Takes and sign-off."
    </p>
  }
  <div class="scroller">
    <ul class="steps">
      for clip in studio.recorded { <RecordedRow clip={clip}/> }
    </ul>
  </div>
}

view RecordedRow(clip: ClipId) {
  words = studio.library.clips[clip].text
  takes = studio.logbook.takes_of(clip)

  <ClipRow
    class="recorded"
    aria-current={picker.selection.clip == clip}
    on.click={picker.pick_clip(clip)}
  >
    <About clip={clip}>
      <span>"Take {takes.in_use}: {wording.measurements(studio.today.sounds[clip])}"</span>
    </About>
    <span class="standing">
      if takes.is_signed_off { <span class="badge">"Signed off"</span> }
      if takes.in_use != 1 { <Credit fixed={studio.joins_fixed[clip]}/> }
    </span>
    view beside() {
      <TakesButton clip={clip} aria-label="Takes of “{words}”">"Takes"</TakesButton>
    }
  </ClipRow>
}
