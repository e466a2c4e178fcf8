// Takes and sign-offs through reloads, other tabs and other libraries.
import test_tabs { BrowserTab, css, open_tab }
import ./take_form { figures, open_takes }
import ./takes_dialog { press_for }

with test_tabs

fn recorded(tab: BrowserTab) -> List<Text> {
  tab.click("Recorded")
  tab.texts(css(".recorded .words"))
}

const question = "Leave these recordings?"

test "two tabs share their takes and sign-offs, and Invent asks before leaving them" {
  set_time_limit(240s)
  tabs = [open_tab("/"), open_tab("/")]
  press_for(tabs[0], "Show me the", "Save take")
  press_for(tabs[1], "snowflakes", "Sign off")
  both: List<Text> = ["snowflakes", "Show me the"]
  for tab in tabs {
    expect figures(tab)[0] == "111" and recorded(tab) == both
    tab.reload()
    expect figures(tab)[0] == "111" and recorded(tab) == both
  }

  tabs[0].click("Invent new recordings")
  expect tabs[0].is_visible(question)
  tabs[0].click("Cancel")
  expect not tabs[0].is_visible("Undo")
  for tab in tabs { expect figures(tab)[0] == "111" and recorded(tab) == both }

  tabs[0].click("Invent new recordings")
  tabs[0].click("Invent")
  for tab in tabs { expect figures(tab)[0] == "219" and recorded(tab).is_empty() }

  tabs[0].click("Undo")
  for tab in tabs {
    expect figures(tab)[0] == "111" and recorded(tab) == both and tab.is_visible("Signed off")
  }
}

test "each library keeps its own, and declining leaves the last Undo" {
  set_time_limit(120s)
  tab = open_tab("/")
  tab.click("Invent new recordings")
  press_for(tab, "lion", "Sign off")
  tab.click("Invent new recordings")
  tab.press("escape")
  tab.click("Undo")
  expect figures(tab)[0] == "134" and recorded(tab).is_empty()

  tab.click("Invent new recordings")
  expect figures(tab)[0] == "219" and recorded(tab) == ["lion"]
}

test "Invent doesn't ask once the last take is deleted" {
  set_time_limit(120s)
  tab = open_tab("/")
  open_takes(tab, "lion")
  for button in ["Save take", "Use take 1", "Delete take 2", "Close", "Invent new recordings"] {
    tab.click(button)
  }

  expect figures(tab)[0] == "219"
}

// This is also the layout that people's browsers hold.
const lion_signed_off = `{"by_seed":[[6,{"clips":[[2,{"is_signed_off":true}]]}]]}`

test "Invent asks about a sign-off that this tab hadn't heard of" {
  tab = open_tab("/")
  tab.store(:unsent, "takes", lion_signed_off, is_heard: false)
  tab.click("Invent new recordings")
  expect tab.is_visible(question) and figures(tab)[0] == "134"
}

test "a yes for one library doesn't leave the one that another tab has opened since" {
  is_heard = each(true, false)
  tab = open_tab("/")
  tab.store(:unsent, "takes", lion_signed_off)
  tab.click("Invent new recordings")
  tab.store(:local, "settings", `{"seed":7}`, is_heard: is_heard)
  expect tab.is_visible(question) == not is_heard
  if not is_heard { tab.click("Invent") }
  expect figures(tab)[0] == "219"
}
