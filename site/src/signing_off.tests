// Sign off does what was meant: it asks about a take that wasn't saved, and acts once for each
// press.
import random
import test_tabs { BrowserTab, css, open_tab, wait }
import ./helpers/page { enter, entries, open_takes, take_fields }
import ./helpers/stored { store_changes }
import ./sound { Sound }

with test_tabs

fn is_signed_off(tab: BrowserTab) -> Bool { tab.count(css(".sign-off b")) == 1 }

fn is_asking(tab: BrowserTab) -> Bool { tab.count(css("dialog[open]")) == 2 }

test "Sign off asks about a form that was changed, and declining keeps what was typed" {
  set_time_limit(120s)
  tab = open_tab("/")
  open_takes(tab, "Show me the")
  _ = enter(tab, "+0.5", "+0.4", "+2")
  tab.click("Sign off")
  expect is_asking(tab) and tab.is_visible("Sign off take 1?")
  if each(true, false) { tab.click("Cancel") } else { tab.press("escape") }
  expect entries(tab) == ["+0.5", "+0.4", "+2"] and not is_signed_off(tab)

  tab.click("Save take")
  tab.click("Sign off")
  expect tab.is_visible("Signed off on take 2.") and not is_asking(tab)

  tab.click("Close")
  open_takes(tab, "snowflakes")
  tab.click("Sign off")
  expect tab.is_visible("Signed off on take 1.") and not is_asking(tab)
}

test "Sign off asks even if the typing ends where the form started" {
  set_time_limit(120s)
  tab = open_tab("/")
  open_takes(tab, "Show me the")
  start = entries(tab)
  for speed in ["5", "+1"] { tab.type("Speed (wpm)", speed) }
  tab.click("Sign off")
  expect entries(tab) == start and tab.is_visible("Sign off take 1?")
}

test "a yes signs off the take that it named, and no other" {
  set_time_limit(120s)
  is_heard = each(true, false)
  tab = open_tab("/")
  open_takes(tab, "lion")
  _ = enter(tab, "1", "0", "0")
  tab.double_click("Sign off")
  expect is_asking(tab) and not is_signed_off(tab)

  store_changes(tab, "lion", [:log(Sound {})], is_heard: is_heard)
  expect is_asking(tab) == not is_heard
  if not is_heard { tab.click("Sign off take 1") }
  expect not is_signed_off(tab) and entries(tab) == ["1", "0", "0"]

  tab.click("Sign off")
  tab.press_in("Sign off take 2", "enter")
  expect tab.is_visible("Signed off on take 2.") and tab.is_focused("Withdraw sign-off")
}

test "the question goes with its library" {
  set_time_limit(120s)
  tab = open_tab("/")
  open_takes(tab, "lion")
  _ = enter(tab, "1", "0", "0")
  tab.click("Sign off")
  tab.store(:local, "settings", `{"seed":7}`)
  expect tab.count(css("dialog[open]")) == 0
}

test "a double click near the bottom of Sign off signs off" {
  set_time_limit(120s)
  tab = open_tab("/")
  open_takes(tab, "Show me the")
  tab.click("Save take")
  box = tab.bounding_box("Sign off")
  tab.point_at("Sign off", box.width / 2.0, box.height - 3.0)
  tab.double_click("Sign off")
  expect tab.is_visible("Signed off on take 2.")
}

test "whatever came before, Sign off asks just when there's unsaved typing, and names its take" {
  set_time_limit(240s)
  var rng = random.new(each(1, 2)), is_typed = false, in_use = 1, highest = 1
  tab = open_tab("/")
  open_takes(tab, "polar bear")
  for _ in 0..10 {
    match rng.below(6) {
      0 => {
        tab.click("Close")
        tab.click("Takes and sign-off")
        is_typed = false
      }
      1 => {
        tab.click("Save take")
        tab.click("Log another take")
        highest += 1
        in_use = highest
        is_typed = false
      }
      2 if in_use != 1 => {
        tab.click("Use take 1")
        in_use = 1
      }
      else => {
        field = take_fields[rng.below(3)]
        tab.type(field, "{rng.between(1, 4)}")
        is_typed = true
      }
    }

    typed = entries(tab)
    tab.click("Sign off")
    expect is_asking(tab) == is_typed and is_signed_off(tab) == not is_typed
    if is_typed {
      expect tab.is_visible("Sign off take {in_use}?")
      tab.click(if rng.below(2) == 0 { "Cancel" } else { "Sign off take {in_use}" })
    }

    if is_signed_off(tab) {
      expect tab.is_visible("Signed off on take {in_use}.")
      tab.click("Withdraw sign-off")
    }

    expect entries(tab) == typed
  }
}

// The finger comes down at the same place in the window, whatever has moved there.
fn press_twice(tab: BrowserTab, button: Str, across: F64, down: F64, is_touch: Bool) {
  box = tab.bounding_box(button)
  (x, y) = (box.width * across, box.height * down)
  if is_touch {
    for _ in 0..2 {
      frame = tab.bounding_box(css(".takes-dialog"))
      tab.finger_down(css(".takes-dialog"), box.x + x - frame.x, box.y + y - frame.y)
      tab.finger_up()
    }
  } else {
    tab.point_at(button, x, y)
    tab.double_click(button)
  }

  wait(1s)
}

test "a double click or tap anywhere on Sign off, or on Withdraw sign-off, acts once" {
  set_time_limit(240s)
  (width, is_touch) = each((1280, false), (820, true), (360, true))
  tab = open_tab("/")
  tab.resize(width, 900)
  open_takes(tab, "Show me the")
  tab.click("Save take")
  for (across, down) in [(0.1, 0.1), (0.9, 0.1), (0.5, 0.5), (0.1, 0.9), (0.9, 0.9)] {
    press_twice(tab, "Sign off", across, down, is_touch)
    expect tab.is_visible("Signed off on take 2.")
    press_twice(tab, "Withdraw sign-off", across, down, is_touch)
    expect tab.is_visible("Sign off") and tab.is_visible("Take 2 is now in use.")
  }
}
