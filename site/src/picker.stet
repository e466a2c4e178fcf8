// The selection, which the charts, the lists and the table of prompts all share.
import ./selection { Selection }
import ./studio

pub var selection = Selection {}

pub live clips = @selection.clips(studio.library)
pub live is_narrowed = @selection != Selection {}

pub fn toggle_session(session: Size) {
  @selection.session = if @selection.session == session { none } else { session }
}

pub fn clear() { @selection = Selection {} }
