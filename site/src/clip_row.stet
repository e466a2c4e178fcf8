// The parts of a row that the two lists and Recorded share.
import icons { Icon }
import ./prompts { ClipId }
import ./studio
import ./takes_dialog

// Most of the row is one button, which gets the attributes and holds the children.
pub view ClipRow(children: view(), beside: view(), ...button) {
  <li>
    <button class="step plain" ...>children()</button>
    beside()
  </li>
}

// The clip's words, with the children as lines below them.
pub view About(clip: ClipId, children: view()) {
  <span class="about">
    <span class="words">{studio.library.clips[clip].text}</span>
    children()
  </span>
}

pub view Credit(fixed: Int, opens: Int = 0) {
  <span class="credit">
    <b>"{fixed}"</b>
    if fixed == 1 { " join fixed" } else { " joins fixed" }
    if opens > 0 { <span class="opens">" opens {opens}"</span> }
  </span>
}

pub view TakesButton(clip: ClipId, children: view(), ...button) {
  <button class="ghost small log" on.click={takes_dialog.open(clip)} ...>
    <Icon name={icons.mic}/>children()
  </button>
}
