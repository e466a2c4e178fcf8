// Writes takes to the browser's storage, as another tab would.
import json
import test_tabs { BrowserTab }
import ../library { invent }
import ../logbook { Logbook }
import ../takes { Change }

// A tab that's frozen doesn't hear of them.
pub fn store_logbook(tab: BrowserTab, seed: Int, logbook: Logbook, is_heard: Bool = true) {
  text = "\{\"by_seed\":[[{seed},{json.encode(logbook)}]]}"
  tab.store(:unsent, "takes", text, is_heard: is_heard)
}

// Leaves just these changes saved, to the clip with these words in library 6.
pub fn store_changes(tab: BrowserTab, words: Str, changes: [Change], is_heard: Bool = true) {
  clip = invent(6).clips.find_where(it => it.text == words) else panic("there's no such clip")
  var logbook = Logbook {}
  for change in changes { expect logbook.apply(clip, change, Moment.epoch()) }
  store_logbook(tab, 6, logbook, is_heard: is_heard)
}
