import icons { Icon }
import widgets/tooltips
import ./affected { Affected }
import ./charts { Charts }
import ./lists { Lists }
import ./pointer
import ./preview { PreviewNotice }
import ./summary { Summary }

view Page() {
  <main class="dashboard" on.keydown.escape={pointer.cancel()}>
    <header class="masthead">
      <span class="logo"><Icon name={icons.audio_lines}/></span>
      <hgroup>
        <h1>"Voice Clips That Clash"</h1>
        <p>
          "A children’s app joins clips that were recorded months apart. Find the seams, and the retakes that hide the most."
        </p>
      </hgroup>
    </header>
    <Summary/>
    <div class="board">
      <Charts/>
      <Affected/>
      <Lists/>
    </div>
    <PreviewNotice/>
    <tooltips.Tooltips/>
  </main>
}
