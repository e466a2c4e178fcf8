// Says that the takes on the page aren't the ones that are saved, for as long as that's so.
import ./saved_takes

pub view SavingAlert() {
  if saved_takes.are_unsaved {
    <p class="alert danger" role="alert">
      "This browser couldn’t save your latest takes and sign-offs. They’ll be lost when this tab is closed or reloaded."
    </p>
  } else if saved_takes.are_unreadable {
    <p class="alert warning" role="alert">
      "The saved takes and sign-offs couldn’t be read, so these are the originals."
    </p>
  }
}
