import icons { Icon }
import widgets/dialog
import widgets/toasts
import widgets/tooltips
import ./affected { Affected }
import ./charts { Charts }
import ./controls { Controls }
import ./lists { Lists }
import ./pointer
import ./preview_controls { PreviewNotice }
import ./saving_alert { SavingAlert }
import ./summary { Summary }
import ./takes_dialog { TakesDialog }

view Page() {
  <main class="dashboard" on.keydown.escape={pointer.cancel()}>
    <header class="masthead">
      <span class="logo"><Icon name={icons.audio_lines}/></span>
      <hgroup>
        <h1>"Voice Clips That Clash"</h1>
        <p>
          "A children’s app joins clips that were recorded months apart. Find the seams, and the retakes that hide the most."
        </p>
      </hgroup>
      <Controls/>
    </header>
    <SavingAlert/>
    <Summary/>
    <div class="board">
      <Charts/>
      <Affected/>
      <Lists/>
    </div>
    <p class="muted">"The measurements and the play counts are invented. There’s no audio."</p>
    <PreviewNotice/>
    <TakesDialog/>
    <dialog.ConfirmDialog/>
    <toasts.ToastList/>
    <tooltips.Tooltips/>
  </main>
}
