// The picked clip's takes, and the form for logging another.
import icons { Icon }
import widgets/dialog
import ./picker
import ./prompts { ClipId }
import ./studio
import ./take_form { TakeForm }

// The dialog belongs to the library that it was opened in.
type Opened { seed: u32, clip: ClipId }

var opened: Opened? = none

pub fn open(clip: ClipId) {
  picker.pick_clip(clip)
  @opened = Opened { seed: studio.seed, clip }
}

fn close() { @opened = none }

pub view TakesDialog() {
  Opened { seed, clip } = @opened else return

  <dialog.Dialog class="takes-dialog" aria-labelledby="takes-title" on.close={close()}>
    <header>
      <hgroup>
        <h2 id="takes-title">"Takes of “{studio.library.clips[clip].text}”"</h2>
        <p>"Each is measured from the house voice."</p>
      </hgroup>
      <button class="ghost icon" aria-label="Close" on.click={close()}>
        <Icon name={icons.x}/>
      </button>
    </header>
    <TakeForm seed={seed} clip={clip}/>
  </dialog.Dialog>
}
