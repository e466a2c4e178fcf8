import json { Json }
import test_tabs { BrowserTab, css, open_tab }
import ./helpers/page { jarring_joins, set_limit }

with test_tabs

fn open_limits() -> BrowserTab {
  tab = open_tab("/")
  tab.click("Clash limits")
  tab
}

test "a looser pitch limit shortens the list, and outlasts a reload" {
  tab = open_limits()
  tab.type("Pitch limit", "25")
  expect jarring_joins(tab) == "95" and tab.is_visible("Retakes (14)")

  tab.reload()
  expect jarring_joins(tab) == "95"
  tab.click("Clash limits")
  tab.click("Use the usual limits")
  expect jarring_joins(tab) == "134"
}

test "a strict loudness limit adds level adjustments, and leaves the retakes as they were" {
  tab = open_limits()
  retakes = tab.texts(css(".step"))
  tab.type("Loudness limit", "10")
  expect tab.is_visible("Level adjustments (38)") and tab.texts(css(".step")) == retakes
}

test "limits that empty the list also end its preview" {
  tab = open_tab("/")
  tab.type("Retakes to preview", "17")
  tab.click("Clash limits")
  tab.type("Pitch limit", "40")
  tab.type("Speed limit", "50")
  expect tab.is_visible("No join jumps in pitch or speed. The actor can stay home.")
  expect not tab.is_visible("Back to today")

  tab.click("Use the usual limits")
  expect jarring_joins(tab) == "134"
}

test "new recordings in another tab end this one's preview" {
  tab = open_tab("/")
  tab.type("Retakes to preview", "5")
  open_tab("/").click("Invent new recordings")
  expect jarring_joins(tab) == "219"
}

test "whatever change of settings cuts a preview short, undoing it doesn't bring the rest back" {
  set_time_limit(120s)
  (settings, left) = each(
    (`{"seed":7}`, ""),
    (`{"limits":{"loudness":999}}`, "Previewing 17 retakes"),
    (`{"limits":{"loudness":999,"pitch":25}}`, "Previewing 14 retakes"),
    (`{"limits":{"loudness":999,"pitch":40,"speed":50}}`, ""),
  )

  tab = open_tab("/")
  tab.type("Retakes to preview", "17")
  tab.click("Level adjustments (15)")
  tab.click("Preview these adjustments")
  for saved in [settings, `{}`] {
    tab.store(:local, "settings", saved)
    expect tab.texts(css(".preview-notice [role=status]")).join("") == left
  }
}

test "joins that the list can't fix are shown after it" {
  tab = open_limits()
  tab.type("Pitch limit", "2")
  tab.type("Speed limit", "2")
  expect tab.is_visible("48 joins left over") and tab.count(css(".leftovers li")) == 48
}

test "new recordings end the preview, and Undo brings the old ones back" {
  tab = open_tab("/")
  tab.type("Retakes to preview", "5")
  tab.click("Invent new recordings")
  expect jarring_joins(tab) == "219"
  tab.click("Invent new recordings")
  expect jarring_joins(tab) == "220"
  tab.click("Undo")
  expect jarring_joins(tab) == "219"
}

test "settings that can't be read give way to the usual ones" {
  tab = open_tab("/")
  tab.store(:local, "settings", `{"seed":7,"limits":{"pitch":-4}}`)
  tab.reload()
  expect jarring_joins(tab) == "134"
}

test "an older Undo leaves the library that another tab has invented since" {
  (first, second) = (open_tab("/"), open_tab("/"))
  first.click("Invent new recordings")
  second.click("Invent new recordings")
  if first.is_visible("Undo") { first.click("Undo") }
  expect jarring_joins(first) == "220" and jarring_joins(second) == "220"

  second.click("Undo")
  expect jarring_joins(first) == "219" and jarring_joins(second) == "219"
}

data Saved { seed: Int }
Saved is Json

fn saved_library(tab: BrowserTab) -> Int {
  json.decode<Saved>(tab.stored(:local, "settings") else panic("nothing is saved")).seed
}

type Move = invent | undo | change_limit

test "whatever two tabs do, an Undo works just when it's for the latest change of library" {
  set_time_limit(240s)
  tabs = [open_tab("/"), open_tab("/")]
  moves = [
    (0, Move.invent),
    (1, each(Move.invent, Move.change_limit)),
    (each(0, 1), each(Move.invent, Move.undo)),
    (0, Move.undo),
    (1, Move.undo),
  ]

  var library = 6, may_undo: Int? = none
  for (who, move) in moves {
    tab = tabs[who]
    match move {
      :invent => {
        tab.click("Invent new recordings")
        library += 1
        may_undo = who
      }
      :undo => {
        if tab.is_visible("Undo") { tab.click("Undo") }
        if may_undo == who {
          library -= 1
          may_undo = none
        }
      }
      :change_limit => set_limit(tab, "Pitch", 25)
    }

    expect saved_library(tab) == library
    for at, it in tabs { expect it.is_visible("Undo") == (may_undo == at) }
  }
}

// A tab that's frozen, or in the back/forward cache, misses what the others save.
test "a tab that hasn't heard of another's library doesn't undo that either" {
  missed_before_inventing = each(false, true)
  tab = open_tab("/")
  if missed_before_inventing { tab.store(:local, "settings", `{"seed":8}`, is_heard: false) }
  tab.click("Invent new recordings")
  if not missed_before_inventing { tab.store(:local, "settings", `{"seed":8}`, is_heard: false) }
  tab.click("Undo")
  expect saved_library(tab) == 8 and jarring_joins(tab) == "220"
}

test "inventing and Undo work when nothing can be saved" {
  tab = open_tab("/")
  tab.set_storage_full(true)
  tab.click("Invent new recordings")
  tab.click("Invent new recordings")
  expect jarring_joins(tab) == "220"
  tab.click("Undo")
  expect jarring_joins(tab) == "219"
}
