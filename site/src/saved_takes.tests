// No take or sign-off is lost unannounced, whatever other tabs do and however full the storage is.
import random
import test_tabs { BrowserTab, css, open_tab, wait }
import ./helpers/page {
  enter, entries, jarring_joins, log_take, open_takes, press_for, recorded_clips, take_rows,
}
import ./helpers/stored { store_changes }
import ./sound { Sound }
import ./takes { Change }

with test_tabs

test "two tabs that fill in the same clip's form each get a take, and neither loses its typing" {
  set_time_limit(120s)
  tabs = [open_tab("/"), open_tab("/")]
  for at, tab in tabs {
    open_takes(tab, "polar bear")
    _ = enter(tab, "{at + 1}", "0", "0")
  }

  tabs[0].click("Save take")
  expect tabs[1].is_visible("Log take 3") and entries(tabs[1]) == ["2", "0", "0"]
  tabs[1].click("Save take")
  for tab in tabs {
    expect take_rows(tab)[1..] == ["2 +1.0 0 0 Use", "3 +2.0 0 0 In use"]
  }
}

test "a tab that missed another's take logs its own after it" {
  set_time_limit(120s)
  tab = open_tab("/")
  open_takes(tab, "lion")
  _ = enter(tab, "2", "0", "0")
  store_changes(tab, "lion", [:log(Sound { loudness: 10 })], is_heard: false)
  tab.click("Save take")
  expect take_rows(tab)[1..] == ["2 +1.0 0 0 Use", "3 +2.0 0 0 In use"]
}

test "a tab that missed a change doesn't touch a take that it never showed, or a signed-off clip" {
  set_time_limit(120s)
  (button, then): (Text, List<Change>) = each(
    ("Delete take 2", [:use(1)]),
    ("Use take 2", [:use(1)]),
    ("Sign off", []),
    ("Save take", [:use(1), :sign_off]),
  )

  tab = open_tab("/")
  store_changes(tab, "lion", [:log(Sound { loudness: 10 }), :use(1)])
  open_takes(tab, "lion")
  store_changes(tab, "lion", [Change.log(Sound { loudness: 20 })] + then, is_heard: false)
  tab.click(button)
  expect tab.is_visible("Another tab changed this clip’s takes first, so that wasn’t done.")
  expect take_rows(tab).size == 2 and take_rows(tab)[1].starts_with("2 +2.0 0 0")
  expect take_rows(tab)[1].ends_with("In use") == (button == "Sign off")
  expect tab.is_visible("Withdraw sign-off") == (button == "Save take")
}

test "a form in a tab that missed a change of library saves into its own" {
  set_time_limit(120s)
  tab = open_tab("/")
  open_takes(tab, "Show me the")
  tab.store(:local, "settings", `{"seed":7}`, is_heard: false)
  tab.click("Save take")
  tab.reload()
  expect jarring_joins(tab) == "219" and recorded_clips(tab).is_empty()
  tab.store(:local, "settings", `{"seed":6}`)
  expect jarring_joins(tab) == "111"
}

test "the page says so for as long as it can't save, and keeps the takes until it can" {
  set_time_limit(120s)
  tab = open_tab("/")
  tab.set_storage_full(true)
  for (words, button) in [("Show me the", "Save take"), ("snowflakes", "Sign off")] {
    open_takes(tab, words)
    tab.click(button)
    expect tab.has_text(css(".takes-dialog .alert"), "couldn’t save")
    tab.click("Close")
  }

  tab.click("Invent new recordings")
  tab.click("Cancel")
  expect tab.has_text(css(".alert"), "couldn’t save")

  tab.set_storage_full(false)
  press_for(tab, "lion", "Sign off")
  expect tab.count(css(".alert")) == 0
  tab.reload()
  expect recorded_clips(tab) == ["lion", "snowflakes", "Show me the"]
}

test "a tab that couldn't save shows what another tab saves, and then saves again" {
  set_time_limit(240s)
  (first, second) = (open_tab("/"), open_tab("/"))
  first.set_storage_full(true)
  press_for(first, "Show me the", "Save take")
  expect first.has_text(css(".alert"), "couldn’t save")

  first.set_storage_full(false)
  press_for(second, "seal", "Save take")
  expect recorded_clips(first) == ["seal", "Show me the"] and first.count(css(".alert")) == 1

  for words in ["ten", "nine"] { press_for(first, words, "Save take") }
  all: List<Text> = ["seal", "Show me the", "nine", "ten"]
  for tab in [first, second] {
    expect recorded_clips(tab) == all and tab.count(css(".alert")) == 0
    tab.reload()
    expect recorded_clips(tab) == all and tab.count(css(".alert")) == 0
  }
}

test "an unsaved take is lost if another tab changes its clip, and a lasting notice says so" {
  set_time_limit(120s)
  is_heard = each(true, false)
  tab = open_tab("/")
  tab.set_storage_full(true)
  log_take(tab, "lion", "+0.5", "0", "+14")
  press_for(tab, "seal", "Save take")
  tab.set_storage_full(false)
  store_changes(tab, "lion", [:sign_off], is_heard: is_heard)
  notice = "Your take of “lion” at +0.5 dB, 0 semitones, +14 wpm was lost. "
    + "Another tab changed that clip before it could be saved."
  expect tab.is_visible(notice) == is_heard

  press_for(tab, "ten", "Save take")
  wait(1m)
  expect tab.is_visible(notice) and tab.count(css(".alert")) == 0
  tab.reload()
  expect recorded_clips(tab) == ["lion", "seal", "ten"]
  expect tab.texts(css(".recorded .about"))[0].starts_with("lion Take 1")
}

test "every kind of change that's lost has a notice of its own" {
  set_time_limit(120s)
  (first, second) = (open_tab("/"), open_tab("/"))
  first.set_storage_full(true)
  open_takes(first, "lion")
  _ = enter(first, "+0.5", "0", "+14")
  for button in [
    "Save take", "Use take 1", "Delete take 2", "Sign off", "Withdraw sign-off", "Close",
  ] {
    first.click(button)
  }

  first.set_storage_full(false)
  press_for(second, "lion", "Save take")
  for change in [
    "take of “lion” at +0.5 dB, 0 semitones, +14 wpm",
    "switch of “lion” to take 1",
    "deletion of take 2 of “lion”",
    "sign-off of “lion”",
    "withdrawal of the sign-off of “lion”",
  ] {
    expect first.is_visible(
      "Your {change} was lost. Another tab changed that clip before it could be saved."
    )
  }

  expect first.screen().split_text("was lost.").list().size == 1 + 5
}

test "a take that's saved late keeps the join that it fixed first" {
  set_time_limit(120s)
  (first, second) = (open_tab("/"), open_tab("/"))
  first.set_storage_full(true)
  log_take(first, "lion", "0", "0", "+14")
  first.set_storage_full(false)
  wait(1s)
  press_for(second, "Show me the", "Save take")
  press_for(first, "snowflakes", "Sign off")
  for tab in [first, second] {
    expect recorded_clips(tab) == ["lion", "snowflakes", "Show me the"]
    expect tab.texts(css(".recorded .credit")) == ["1 join fixed", "22 joins fixed"]
  }
}

// Each take is known by its speed.
fn is_saved(tab: BrowserTab, speed: Int) -> Bool {
  tab.stored(:unsent, "takes")?.contains("\"speed\":{speed}}") == true
}

fn warns_about(tab: BrowserTab, speed: Int) -> Bool {
  is_shown = take_rows(tab).any(row => row.contains(" +{speed} "))
  if is_shown {
    return tab.count(css(".takes-dialog .alert"), showing: "couldn’t save") == 1
  }

  says_lost(tab, speed)
}

fn says_lost(tab: BrowserTab, speed: Int) -> Bool { tab.screen().contains("+{speed} wpm was lost") }

test "whenever storage fills, a save with room works, and every take is saved or warned about" {
  set_time_limit(240s)
  var rng = random.new(each(1..=3))
  tabs = ["lion", "lion", "seal"].map(words => {
    tab = open_tab("/")
    open_takes(tab, words)
    tab
  })

  var logged = List<(BrowserTab, Int)>()
  for speed in 31..=40 {
    (tab, is_full) = (tabs[rng.below(3)], rng.below(2) == 0)
    tab.set_storage_full(is_full)
    tab.type("Speed (wpm)", "{speed}")
    tab.click("Save take")
    tab.click("Log another take")
    tab.set_storage_full(false)
    expect is_saved(tab, speed) == not is_full and (tab.count(css(".alert")) > 0) == is_full

    logged.push((tab, speed))
    for (where_from, it) in logged {
      expect if is_saved(where_from, it) {
        not says_lost(where_from, it)
      } else {
        warns_about(where_from, it)
      }
    }
  }
}
