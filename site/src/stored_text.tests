// The text that people's browsers hold, which has to go on opening. Only this file spells it out.
// In it, 6 is the library, clip 2 is "lion", and clip 78 is "Show me the".
import test_tabs { BrowserTab, css, open_tab }
import time
import ./helpers/page { jarring_joins, log_take, press_for, recorded_credits, set_limit }

with test_tabs

fn open_holding(takes: Str) -> BrowserTab {
  tab = open_tab("/")
  tab.store(:unsent, "takes", takes)
  tab.reload()
  tab.click("Recorded")
  tab
}

const takes_in_order =
  `{"by_seed":[[6,{"clips":[[2,{"logged":[{"number":2,"sound":{"loudness":0,"pitch":0,"speed":14}},`
    + `{"number":3,"sound":{"loudness":0,"pitch":0,"speed":10}}],"in_use":3,"is_signed_off":false}],`
    + `[78,{"logged":[{"number":2,"sound":{"loudness":2,"pitch":3,"speed":1}}],`
    + `"in_use":2,"is_signed_off":false}]],`
    + `"swaps":[{"clip":2,"made_at":"2027-01-08T09:00:00Z"},`
    + `{"clip":78,"made_at":"2027-01-08T09:01:00Z"},`
    + `{"clip":2,"replaced":{"loudness":0,"pitch":0,"speed":14},"made_at":"2027-01-08T09:02:00Z"}]}]]}`

test "saved takes open with no warning, and their order settles their credit" {
  set_time_limit(120s)
  tab = open_holding(takes_in_order)
  expect tab.count(css(".alert")) == 0
  expect tab.texts(css(".recorded")) == [
    "lion Take 3: 0 dB, 0 semitones, +10 wpm 1 join fixed",
    "Show me the Take 2: +0.2 dB, +0.3 semitones, +1 wpm 22 joins fixed",
  ]
}

fn without_times(takes: Str) -> Text {
  takes.split('"').list().filter(it => time.parse(it) is none).join("\"")
}

test "logging those takes writes that text, and the settings have a text of their own" {
  set_time_limit(120s)
  tab = open_tab("/")
  log_take(tab, "lion", "0", "0", "+14")
  log_take(tab, "Show me the", "+0.2", "+0.3", "+1")
  log_take(tab, "lion", "0", "0", "+10")
  set_limit(tab, "Pitch", 25)
  expect without_times(tab.stored(:unsent, "takes") else "") == without_times(takes_in_order)
  expect tab.stored(:local, "settings")
    == `{"seed":6,"limits":{"loudness":30,"pitch":25,"speed":16}}`
}

// This is from before the page kept the order of saves.
const takes_with_no_order =
  `{"by_seed":[[6,{"clips":[[2,{"logged":[{"number":2,"sound":{"speed":14}}],"in_use":2}],`
    + `[78,{"logged":[{"number":2,"sound":{"loudness":2,"pitch":3,"speed":1}}],`
    + `"in_use":2,"is_signed_off":true}]]}]]}`

test "takes that were already saved get figures, and a neighbor's needless take gets no credit" {
  set_time_limit(120s)
  tab = open_holding(takes_with_no_order)
  expect recorded_credits(tab) == "lion, 0 joins fixed, Show me the, 23 joins fixed"

  // Alone, that take would have fixed the join between them.
  press_for(tab, "Show me the", "Withdraw sign-off")
  press_for(tab, "Show me the", "Use take 1")
  expect recorded_credits(tab) == "lion, 1 join fixed, Show me the"
}

test "a field that's left out of saved takes has its default" {
  set_time_limit(120s)
  (takes, row) = each(
    (`{"is_signed_off":true}`, "lion Take 1: +1.9 dB, −0.1 semitones, +2 wpm Signed off"),
    (
      `{"logged":[{"number":2,"sound":{}}],"in_use":2}`,
      "lion Take 2: 0 dB, 0 semitones, 0 wpm 0 joins fixed",
    ),
  )

  tab = open_holding(`{"by_seed":[[6,{"clips":[[2,` + takes + `]]}]]}`)
  expect tab.texts(css(".recorded")) == [row] and tab.count(css(".alert")) == 0
}

// The take in use isn't there.
const unreadable_takes =
  `{"by_seed":[[6,{"clips":[[2,{"logged":[{"number":2,"sound":{"loudness":10}}],"in_use":3}]]}]]}`

test "saved takes that can't be read are reported, and cost neither the page nor its settings" {
  set_time_limit(120s)
  tab = open_tab("/")
  tab.store(:local, "settings", `{"seed":6,"limits":{"loudness":30,"pitch":25,"speed":16}}`)
  expect tab.count(css(".alert")) == 0
  tab.store(:unsent, "takes", unreadable_takes)
  tab.reload()
  expect jarring_joins(tab) == "95" and tab.has_text(css(".alert"), "couldn’t be read")

  // The next save sets that text aside.
  press_for(tab, "seal", "Sign off")
  expect tab.stored(:unsent, "takes.unread") == unreadable_takes
}
