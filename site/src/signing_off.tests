// Sign off does what was meant: it asks about a take that wasn't saved, and acts once for each
// press.
import test_tabs { BrowserTab, css, open_tab }
import ./take_form { enter, entries, open_takes }

with test_tabs

fn is_signed_off(tab: BrowserTab) -> Bool { tab.count(css(".sign-off b")) == 1 }

fn is_asking(tab: BrowserTab) -> Bool { tab.count(css("dialog[open]")) == 2 }

test "Sign off asks about a form that was changed, and declining keeps what was typed" {
  set_time_limit(120s)
  tab = open_tab("/")
  open_takes(tab, "Show me the")
  _ = enter(tab, "+0.5", "+0.4", "+2")
  tab.click("Sign off")
  expect is_asking(tab) and tab.is_visible("Sign off take 1?")
  if each(true, false) { tab.click("Cancel") } else { tab.press("escape") }
  expect entries(tab) == ["+0.5", "+0.4", "+2"] and not is_signed_off(tab)

  tab.click("Save take")
  tab.click("Sign off")
  expect tab.is_visible("Signed off on take 2.") and not is_asking(tab)

  tab.click("Close")
  open_takes(tab, "snowflakes")
  tab.click("Sign off")
  expect tab.is_visible("Signed off on take 1.") and not is_asking(tab)
}

test "a double click near the bottom of Sign off signs off" {
  tab = open_tab("/")
  open_takes(tab, "Show me the")
  tab.click("Save take")
  box = tab.bounding_box("Sign off")
  tab.point_at("Sign off", box.width / 2.0, box.height - 3.0)
  tab.double_click("Sign off")
  expect tab.is_visible("Signed off on take 2.")
}
