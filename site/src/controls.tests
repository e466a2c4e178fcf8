import json { Json }
import test_tabs { BrowserTab, css, open_tab }
import ./helpers/page { jarring_joins, open_takes, press_for, recorded_clips, set_limit }
import ./helpers/stored { store_changes }

with test_tabs

fn open_limits() -> BrowserTab {
  tab = open_tab("/")
  tab.click("Clash limits")
  tab
}

test "a looser pitch limit shortens the list, and outlasts a reload" {
  tab = open_limits()
  tab.type("Pitch limit", "25")
  expect jarring_joins(tab) == "95" and tab.is_visible("Retakes (14)")

  tab.reload()
  expect jarring_joins(tab) == "95"
  tab.click("Clash limits")
  tab.click("Use the usual limits")
  expect jarring_joins(tab) == "134"
}

test "a strict loudness limit adds level adjustments, and leaves the retakes as they were" {
  tab = open_limits()
  retakes = tab.texts(css(".step"))
  tab.type("Loudness limit", "10")
  expect tab.is_visible("Level adjustments (38)") and tab.texts(css(".step")) == retakes
}

test "new recordings end the preview, and Undo brings the old ones back" {
  tab = open_tab("/")
  tab.type("Retakes to preview", "5")
  tab.click("Invent new recordings")
  expect jarring_joins(tab) == "219"
  tab.click("Invent new recordings")
  expect jarring_joins(tab) == "220"
  tab.click("Undo")
  expect jarring_joins(tab) == "219"
}

test "an older Undo leaves the library that another tab has invented since" {
  set_time_limit(120s)
  (first, second) = (open_tab("/"), open_tab("/"))
  first.click("Invent new recordings")
  second.click("Invent new recordings")
  if first.is_visible("Undo") { first.click("Undo") }
  expect jarring_joins(first) == "220" and jarring_joins(second) == "220"

  second.click("Undo")
  expect jarring_joins(first) == "219" and jarring_joins(second) == "219"
}

data Saved { seed: Int }
Saved is Json

fn saved_library(tab: BrowserTab) -> Int {
  json.decode<Saved>(tab.stored(:local, "settings") else panic("nothing is saved")).seed
}

type Move = invent | undo | change_limit

test "whatever two tabs do, an Undo works just when it's for the latest change of library" {
  set_time_limit(240s)
  tabs = [open_tab("/"), open_tab("/")]
  moves = [
    (0, Move.invent),
    (1, each(Move.invent, Move.change_limit)),
    (each(0, 1), each(Move.invent, Move.undo)),
    (0, Move.undo),
    (1, Move.undo),
  ]

  var library = 6, may_undo: Int? = none
  for (who, move) in moves {
    tab = tabs[who]
    match move {
      :invent => {
        tab.click("Invent new recordings")
        library += 1
        may_undo = who
      }
      :undo => {
        if tab.is_visible("Undo") { tab.click("Undo") }
        if may_undo == who {
          library -= 1
          may_undo = none
        }
      }
      :change_limit => set_limit(tab, "Pitch", 25)
    }

    expect saved_library(tab) == library
    for at, it in tabs { expect it.is_visible("Undo") == (may_undo == at) }
  }
}

// A tab that's frozen, or in the back/forward cache, misses what the others save.
test "a tab that hasn't heard of another's library doesn't undo that either" {
  missed_before_inventing = each(false, true)
  tab = open_tab("/")
  if missed_before_inventing { tab.store(:local, "settings", `{"seed":8}`, is_heard: false) }
  tab.click("Invent new recordings")
  if not missed_before_inventing { tab.store(:local, "settings", `{"seed":8}`, is_heard: false) }
  tab.click("Undo")
  expect saved_library(tab) == 8 and jarring_joins(tab) == "220"
}

const invent_question = "Leave these recordings?"

test "two tabs share their takes and sign-offs, and Invent asks before leaving them" {
  set_time_limit(240s)
  tabs = [open_tab("/"), open_tab("/")]
  press_for(tabs[0], "Show me the", "Save take")
  press_for(tabs[1], "snowflakes", "Sign off")
  both: List<Text> = ["snowflakes", "Show me the"]
  for tab in tabs {
    expect jarring_joins(tab) == "111" and recorded_clips(tab) == both
    tab.reload()
    expect jarring_joins(tab) == "111" and recorded_clips(tab) == both
  }

  tabs[0].click("Invent new recordings")
  expect tabs[0].is_visible(invent_question)
  tabs[0].click("Cancel")
  expect not tabs[0].is_visible("Undo")
  for tab in tabs {
    expect jarring_joins(tab) == "111" and recorded_clips(tab) == both
  }

  tabs[0].click("Invent new recordings")
  tabs[0].click("Invent")
  for tab in tabs {
    expect jarring_joins(tab) == "219" and recorded_clips(tab).is_empty()
  }

  tabs[0].click("Undo")
  for tab in tabs {
    expect jarring_joins(tab) == "111"
      and recorded_clips(tab) == both
      and tab.is_visible("Signed off")
  }
}

test "each library keeps its own, and declining leaves the last Undo" {
  set_time_limit(120s)
  tab = open_tab("/")
  tab.click("Invent new recordings")
  press_for(tab, "lion", "Sign off")
  tab.click("Invent new recordings")
  tab.press("escape")
  tab.click("Undo")
  expect jarring_joins(tab) == "134" and recorded_clips(tab).is_empty()

  tab.click("Invent new recordings")
  expect jarring_joins(tab) == "219" and recorded_clips(tab) == ["lion"]
}

test "Invent's question counts the clips that have takes or sign-offs, and not the takes" {
  set_time_limit(120s)
  tab = open_tab("/")
  press_for(tab, "lion", "Sign off")
  for _ in 0..2 { press_for(tab, "seal", "Save take") }
  tab.click("Invent new recordings")
  expect tab.is_visible(invent_question)
  expect tab.has_text(css("dialog[open]"), "You have takes or sign-offs for 2 clips.")
}

test "Invent doesn't ask once the last take is deleted" {
  set_time_limit(120s)
  tab = open_tab("/")
  open_takes(tab, "lion")
  for button in ["Save take", "Use take 1", "Delete take 2", "Close", "Invent new recordings"] {
    tab.click(button)
  }

  expect jarring_joins(tab) == "219"
}

test "Invent asks about a sign-off that this tab hadn't heard of" {
  tab = open_tab("/")
  store_changes(tab, "lion", [:sign_off], is_heard: false)
  tab.click("Invent new recordings")
  expect tab.is_visible(invent_question) and jarring_joins(tab) == "134"
}

test "a yes for one library doesn't leave the one that another tab has opened since" {
  is_heard = each(true, false)
  tab = open_tab("/")
  store_changes(tab, "lion", [:sign_off])
  tab.click("Invent new recordings")
  tab.store(:local, "settings", `{"seed":7}`, is_heard: is_heard)
  expect tab.is_visible(invent_question) == not is_heard
  if not is_heard { tab.click("Invent") }
  expect jarring_joins(tab) == "219"
}
