// The picked clip's takes, its sign-off, and the form for logging another.
import icons { Icon }
import widgets/dialog
import widgets/toasts
import ./picker
import ./prompts { ClipId }
import ./saved_settings
import ./saved_takes
import ./saving_alert { SavingAlert }
import ./studio
import ./take_form { TakeForm }
import ./take_table { TakeTable }
import ./takes { Change }

// The dialog belongs to the library that it was opened in.
type Opened { seed: u32, clip: ClipId }

var opened: Opened? = none

pub fn open(clip: ClipId) {
  picker.pick_clip(clip)
  @opened = Opened { seed: saved_settings.seed, clip }
  if not studio.logbook.takes_of(clip).is_signed_off { Window.focus("take-loudness") }
}

fn close() {
  @opened = none
  ask_to_sign_off.stop()
}

task close_with_its_library {
  run while @opened is some(it) and it.seed != saved_settings.seed

  toasts.show(
    "The recordings have changed, so the takes of the old ones were closed.",
    kind: :warning,
  )
  close()
}

pub view TakesDialog() {
  Opened { seed, clip } = @opened else return

  <dialog.Dialog class="takes-dialog" aria-labelledby="takes-title" on.close={close()}>
    <header>
      <hgroup>
        <h2 id="takes-title">"Takes of “{studio.library.clips[clip].text}”"</h2>
        <p>"Each is measured from the house voice."</p>
      </hgroup>
      <button class="ghost icon" aria-label="Close" on.click={close()}>
        <Icon name={icons.x}/>
      </button>
    </header>
    <SavingAlert/>
    <TakeTable seed={seed} clip={clip}/>
    <SignOffAndForm seed={seed} clip={clip}/>
  </dialog.Dialog>
}

view SignOffAndForm(seed: u32, clip: ClipId) {
  var typed: List<Text>? = none

  <SignOff seed={seed} clip={clip} has_unsaved_typing={@typed is not none}/>
  <TakeForm seed={seed} clip={clip} typed={edit @typed}/>
}

view SignOff(seed: u32, clip: ClipId, has_unsaved_typing: Bool) {
  live takes = studio.logbook.takes_of(clip)

  // A yes wouldn't be about a take that another tab has put into use since.
  task withdraw_question {
    restart on @takes

    ask_to_sign_off.stop()
  }

  fn sign_off() {
    if has_unsaved_typing { return ask_to_sign_off(seed, clip) }
    press(seed, clip, :sign_off)
  }

  // There are two buttons, since Stet drops the rest of a double press that lands on a new control.
  <div class="sign-off" tabindex="-1">
    <p role="status">
      if @takes.is_signed_off {
        <b>"Signed off on take {@takes.in_use}."</b>
        " Until you withdraw that, its takes can’t be added to, switched or deleted."
      } else {
        "Happy with take {@takes.in_use}? Sign it off, and the retake list leaves this clip alone."
      }
    </p>
    if @takes.is_signed_off {
      <button id="sign-off" on.click={press(seed, clip, :withdraw)}>"Withdraw sign-off"</button>
    } else {
      <button id="sign-off" on.click={sign_off()}>"Sign off"</button>
    }
  </div>
}

fn press(seed: u32, clip: ClipId, change: Change) {
  _ = saved_takes.change_takes(seed, clip, change)
  Window.focus("sign-off")
}

action ask_to_sign_off(seed: u32, clip: ClipId) {
  skip if running

  number = studio.logbook.takes_of(clip).in_use
  detail = "The measurements that you typed aren’t saved, so they wouldn’t be signed off. "
    + "To sign those off, press Save take first."
  if await dialog.confirm("Sign off take {number}?", detail, accept: "Sign off take {number}") {
    press(seed, clip, :sign_off)
  }
}
