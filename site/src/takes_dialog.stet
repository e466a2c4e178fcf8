// The picked clip's takes, its sign-off, and the form for logging another.
import icons { Icon }
import widgets/dialog
import widgets/toasts
import ./picker
import ./prompts { ClipId }
import ./saving_alert { SavingAlert }
import ./studio
import ./take_form { TakeForm }
import ./take_table { TakeTable }
import ./takes { Change }

// The dialog belongs to the library that it was opened in.
type Opened { seed: u32, clip: ClipId }

var opened: Opened? = none

pub fn open(clip: ClipId) {
  picker.pick_clip(clip)
  @opened = Opened { seed: studio.seed, clip }
  if not studio.logbook.takes_of(clip).is_signed_off { Window.focus("take-loudness") }
}

fn close() { @opened = none }

task close_with_its_library {
  run while @opened is some(it) and it.seed != studio.seed

  toasts.show(
    "The recordings have changed, so the takes of the old ones were closed.",
    kind: :warning,
  )
  close()
}

pub view TakesDialog() {
  Opened { seed, clip } = @opened else return

  <dialog.Dialog class="takes-dialog" aria-labelledby="takes-title" on.close={close()}>
    <header>
      <hgroup>
        <h2 id="takes-title">"Takes of “{studio.library.clips[clip].text}”"</h2>
        <p>"Each is measured from the house voice."</p>
      </hgroup>
      <button class="ghost icon" aria-label="Close" on.click={close()}>
        <Icon name={icons.x}/>
      </button>
    </header>
    <SavingAlert/>
    <TakeTable seed={seed} clip={clip}/>
    <SignOff seed={seed} clip={clip}/>
    <TakeForm seed={seed} clip={clip}/>
  </dialog.Dialog>
}

view SignOff(seed: u32, clip: ClipId) {
  takes = studio.logbook.takes_of(clip)
  (change, label) = if takes.is_signed_off {
    (Change.withdraw, "Withdraw sign-off")
  } else {
    (Change.sign_off, "Sign off")
  }

  <div class="sign-off">
    <p role="status">
      if takes.is_signed_off {
        <b>"Signed off on take {takes.in_use}."</b>
        " Until you withdraw that, its takes can’t be added to, switched or deleted."
      } else {
        "Happy with take {takes.in_use}? Sign it off, and the retake list leaves this clip alone."
      }
    </p>
    <button on.click={_ = studio.change_takes(seed, clip, change)}>{label}</button>
  </div>
}
