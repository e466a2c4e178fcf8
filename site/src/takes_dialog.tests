// The figures here are from the owner's cases.
import test_tabs { BrowserTab, css, open_tab }
import ./helpers/page {
  Scene, enter, entries, headline, jarring_joins, listed_clips, log_take, open_scene, open_takes,
  press_for, record_as_aimed, recorded_clips, save_and_close, take_rows,
}

with test_tabs

fn deletable(tab: BrowserTab) -> List<Int> {
  [1, 2, 3, 4].filter(number => tab.is_visible("Delete take {number}"))
}

test "only a take that's neither in use nor the original can be deleted" {
  set_time_limit(120s)
  tab = open_tab("/")
  log_take(tab, "polar bear", "+0.2", "+1.4", "+3")
  log_take(tab, "polar bear", "0", "0", "0")
  tab.type("Retakes to preview", "2")
  open_takes(tab, "polar bear")
  expect take_rows(tab) == ["1 +1.5 +2.2 +10 Use", "2 +0.2 +1.4 +3 Use", "3 0 0 0 In use"]
  expect deletable(tab) == [2]

  tab.click("Delete take 2")
  expect take_rows(tab) == ["1 +1.5 +2.2 +10 Use", "3 0 0 0 In use"] and deletable(tab).is_empty()
  expect tab.is_visible("Previewing 2 retakes")

  tab.click("Save take")
  expect take_rows(tab)[1..] == ["3 0 0 0 Use", "4 0 0 0 In use"] and deletable(tab) == [3]
}

test "a bad take puts a good clip on the list, and take 1 puts everything back" {
  set_time_limit(120s)
  tab = open_tab("/")
  (first_figures, first_list) = (headline(tab), tab.texts(css(".step")))
  open_takes(tab, "lion")
  expect enter(tab, "0", "−3.0", "0") == "This take fixes 0 jarring joins, and opens 9."
  save_and_close(tab)
  expect jarring_joins(tab) == "143"
    and listed_clips(tab).size == 18
    and listed_clips(tab)[1] == "lion"
  expect tab.texts(css(".credit b"))[1] == "10"

  tab.type("Retakes to preview", "3")
  open_takes(tab, "lion")
  tab.click("Use take 1")
  expect take_rows(tab)[1] == "2 0 −3.0 0 Use" and not tab.is_visible("Back to today")
  expect take_rows(tab)[0] == "1 {entries(tab).join(" ")} In use"
  tab.click("Close")
  expect headline(tab) == first_figures and tab.texts(css(".step")) == first_list
}

test "a signed-off clip leaves the list, and comes back when that's withdrawn" {
  set_time_limit(120s)
  tab = open_tab("/")
  first_list = tab.texts(css(".step"))
  tab.type("Retakes to preview", "3")
  press_for(tab, "snowflakes", "Sign off")
  expect jarring_joins(tab) == "134" and listed_clips(tab).size == 14
  expect not listed_clips(tab).any(words => words is "snowflakes" | "seven" | "eight")
  expect tab.is_visible("23 joins left over")

  tab.type("Retakes to preview", "3")
  press_for(tab, "snowflakes", "Withdraw sign-off")
  expect jarring_joins(tab) == "134" and tab.texts(css(".step")) == first_list
}

test "while a clip is signed off, its takes can't be added to, switched or deleted" {
  set_time_limit(120s)
  tab = open_tab("/")
  log_take(tab, "lion", "1", "0", "0")
  log_take(tab, "lion", "2", "0", "0")
  open_takes(tab, "lion")
  controls = ["Save take", "Use take 1", "Use take 2", "Delete take 2"]
  tab.click("Sign off")
  expect tab.is_visible("Signed off on take 3.") and not controls.any(it => tab.is_visible(it))
  expect take_rows(tab)[1..] == ["2 +1.0 0 0", "3 +2.0 0 0 In use"]

  tab.click("Withdraw sign-off")
  expect controls.all(it => tab.is_visible(it))
}

test "a clip's dots stay in its row, and show a later take and a sign-off" {
  set_time_limit(120s)
  tab = open_tab("/")
  dot = css(`.chart-pitch [data-tip^="“polar bear”"]`)
  row = tab.attribute(dot, "cy")
  log_take(tab, "polar bear", "+0.2", "+1.4", "+3")
  expect tab.attribute(dot, "cx") == "67.5%" and tab.attribute(dot, "cy") == row
  expect tab.attribute(dot, "data-tip") == "“polar bear” +1.4 semitones, on take 2"
  expect tab.count(css(".plot .later-take")) == 3 and tab.count(css(".plot .signed-off")) == 0

  press_for(tab, "polar bear", "Use take 1")
  press_for(tab, "polar bear", "Sign off")
  expect tab.count(css(".plot .later-take")) == 0 and tab.count(css(".plot .signed-off")) == 3
  frame = css(".chart-pitch .signed-off")
  expect tab.attribute(frame, "x") == tab.attribute(dot, "cx") and tab.attribute(frame, "y") == row
  expect tab.texts(css(".readings"))
    == ["“polar bear” +1.5 dB, +2.2 semitones, +10 wpm, signed off on take 1"]
}

test "logging 15 of library 56's retakes as aimed, and signing them off, leaves the other 11" {
  set_time_limit(240s)
  tab = open_scene(Scene { seed: 56 })
  (clips, rows) = (listed_clips(tab), tab.texts(css(".step .about, .step .credit")))
  expect clips.size == 26
  for words in clips[..15] { record_as_aimed(tab, words) }

  expect tab.texts(css(".step .about, .step .credit")) == rows[2 * 15..]
  expect listed_clips(tab)[0] == "I can see"
  expect tab.texts(css(".credit"))[0] == "6 joins fixed opens 3"
  expect tab.count(css(".leftovers")) == 0
}

test "the keyboard can log, switch, delete and sign off, and never loses its place" {
  set_time_limit(120s)
  tab = open_tab("/")
  tab.press_in("Log a take of “Show me the”", "enter")
  expect tab.is_focused("Loudness (dB)")
  tab.press("enter")
  expect jarring_joins(tab) == "111" and tab.is_focused("Log another take")
  tab.press("enter")
  expect take_rows(tab).size == 2 and tab.is_focused("Loudness (dB)")

  for button in ["Use take 1", "Delete take 2"] {
    tab.press_in(button, "enter")
    expect tab.count(css(".take-table:focus-within")) == 1
  }

  tab.press_in("Sign off", "enter")
  expect tab.is_focused("Withdraw sign-off")
  tab.press("enter")
  expect tab.is_focused("Sign off")
  tab.press("enter")

  // The row that opened the dialog has left the list.
  tab.press("escape")
  expect not tab.is_visible(css(".takes-dialog")) and tab.count(css(".lists:focus-within")) == 1
}

test "the dialog and its table fit on a phone, and so does the page behind" {
  set_time_limit(120s)
  tab = open_tab("/")
  tab.resize(each(320, 360), 640)
  log_take(tab, "Which word starts with", "-8", "-4", "-50")
  open_takes(tab, "Which word starts with")
  tab.click("Use take 1")
  (box, last) = (tab.bounding_box(css(".takes-dialog")), tab.bounding_box("Delete take 2"))
  expect box.x >= 0.0 and last.x + last.width <= box.x + box.width
  for part in ["html", ".takes-dialog", ".take-table > *"] {
    expect not tab.overflows_horizontally(css(part))
  }
}

test "a form closes when its library does, and stays closed when that comes back" {
  set_time_limit(120s)
  (first, second) = (open_tab("/"), open_tab("/"))
  open_takes(first, "lion")
  second.click("Invent new recordings")
  expect not first.is_visible("Save take")
  expect first.is_visible("The recordings have changed, so the takes of the old ones were closed.")
  second.click("Undo")
  expect not first.is_visible("Save take") and recorded_clips(first).is_empty()
}
