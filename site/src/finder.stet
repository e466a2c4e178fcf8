// Picks a clip by its words and gives its measurements, as clicking and pointing at its dots do.
import icons { Icon }
import widgets/combobox
import ./picker
import ./preview
import ./prompts { ClipId }
import ./studio
import ./takes_dialog
import ./wording { measurements, take_note }

pub view Finder() {
  var typed = ""

  live matches = clips_saying(@typed)

  <div class="row">
    <combobox.Combobox
      aria-label="Find a clip"
      placeholder="Find a clip"
      text={@typed}
      options={@matches}
      mode={:auto_highlight}
      no_options="No clip has those words."
      on.input={@typed = value}
      on.pick={
        picker.pick_clip(value)
        @typed = ""
      }
    >
      view row(clip) { {studio.library.clips[clip].text} }
    </combobox.Combobox>
    <span class="readings" role="status">
      if picker.selection.clip is some(clip) { {readings(clip)} }
    </span>
    if picker.selection.clip is some(clip) {
      <button class="small" on.click={takes_dialog.open(clip)}>
        <Icon name={icons.mic}/>"Takes and sign-off"
      </button>
    }
  </div>
}

// The shortest come first, so that "A" isn't lost among the words that have an a.
fn clips_saying(typed: Str) -> List<ClipId> {
  clips = studio.library.clips
  wanted = typed.trim().lower_ascii().replace("’", "'")
  List
    .filled_by(clips.size, id => ClipId(id))
    .filter(id => clips[id].text.lower_ascii().contains(wanted))
    .sorted_by(id => clips[id].text.size)
}

fn readings(clip: ClipId) -> Text {
  note = take_note(preview.source_of(clip), studio.logbook.takes_of(clip).is_signed_off)
  "“{studio.library.clips[clip].text}” {measurements(preview.mix.sounds[clip])}{note}"
}
