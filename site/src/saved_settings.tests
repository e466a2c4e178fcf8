// The limits and the choice of library, when they can't be read or saved.
import test_tabs { open_tab }
import ./helpers/page { jarring_joins }

with test_tabs

test "settings that can't be read give way to the usual ones" {
  tab = open_tab("/")
  tab.store(:local, "settings", `{"seed":7,"limits":{"pitch":-4}}`)
  tab.reload()
  expect jarring_joins(tab) == "134"
}

test "inventing and Undo work when nothing can be saved" {
  tab = open_tab("/")
  tab.set_storage_full(true)
  tab.click("Invent new recordings")
  tab.click("Invent new recordings")
  expect jarring_joins(tab) == "220"
  tab.click("Undo")
  expect jarring_joins(tab) == "219"
}

test "a tab that couldn't save its limits follows another tab's, and then saves again" {
  set_time_limit(120s)
  is_heard = each(true, false)
  tab = open_tab("/")
  tab.click("Clash limits")
  tab.set_storage_full(true)
  tab.type("Pitch limit", "25")
  tab.type("Loudness limit", "20")
  expect jarring_joins(tab) == "95" and tab.value("Loudness limit") == "20"

  tab.set_storage_full(false)
  tab.store(:local, "settings", `{"limits":{"speed":30}}`, is_heard: is_heard)
  expect jarring_joins(tab) == if is_heard { "94" } else { "95" }
  tab.type("Loudness limit", "40")
  tab.reload()
  tab.click("Clash limits")
  expect ["Loudness", "Pitch", "Speed"].map(it => tab.value("{it} limit")) == ["40", "15", "30"]
}
