// What a mouse can do or find out, the keyboard can too.
import test_tabs { BrowserTab, css, open_tab, wait }
import ./helpers/page { selection_title }

with test_tabs

test "a retake that opens a join explains that when it has the focus" {
  tab = open_tab("/")
  tab.focus(css(".steps li:nth-child(8) .log"))
  tab.press("tab")
  wait(1s)
  expect tab.is_visible("It stops matching a clip that drifted with it.")
}

// The keyboard reads a dot by picking its clip, a seam in the close-up, and a bar by previewing it.
test "every other tooltip is on a button" {
  tab = open_tab("/")
  tab.click(css("[role=tab]", showing: each("Retakes", "Level adjustments")))
  expect tab.count(css("[data-tip]:not(button):not(.dot):not(.seam):not(.bar)")) == 0
}

// What a screen reader says that a slider is set to.
fn spoken(tab: BrowserTab, slider: Str) -> Text {
  tab.attribute(slider, "aria-valuetext") else tab.value(slider)
}

test "a brush's thumbs give a screen reader their values with their units" {
  tab = open_tab("/")
  expect spoken(tab, "Loudness from") == "−8.0 dB" and spoken(tab, "Loudness to") == "+8.0 dB"
  expect spoken(tab, "Pitch from") == "−4.0 semitones" and spoken(tab, "Speed to") == "+50 wpm"

  tab.press_in("Loudness from", "right")
  expect spoken(tab, "Loudness from") == "−7.9 dB"
}

// Each brush is spoken as the selection's title writes it, or as its whole axis if it isn't there.
fn check_thumbs(tab: BrowserTab) {
  title = selection_title(tab)
  for (chart, reach, unit) in [
    ("Loudness", "8.0", " dB"), ("Pitch", "4.0", " semitones"), ("Speed", "50", " wpm"),
  ] {
    (from, to) = (spoken(tab, "{chart} from"), spoken(tab, "{chart} to"))
    expect from.ends_with(unit) and to.ends_with(unit)
    if title.contains(unit) {
      expect title.contains(" {from.replace(unit, "")} to {to}")
    } else {
      expect from == "−{reach}{unit}" and to == "+{reach}{unit}"
    }
  }
}

test "however a brush is moved or cleared, a screen reader gets what the page shows" {
  set_time_limit(120s)
  chart = each("Loudness", "Pitch", "Speed")
  tab = open_tab("/")
  for (thumb, value) in [("from", "-7"), ("to", "25"), ("to", "0"), ("from", "0")] {
    tab.type("{chart} {thumb}", value)
    check_thumbs(tab)
  }

  // The thumbs have met, so this has nowhere to go.
  tab.press_in("{chart} from", "right")
  check_thumbs(tab)

  plot = css(".chart-{chart.lower_ascii()} .plot")
  tab.point_at(plot, 10.0, 17.0)
  tab.pointer_down()
  tab.point_at(plot, 120.0, 17.0)
  check_thumbs(tab)
  tab.press("escape")
  tab.pointer_up()
  check_thumbs(tab)
  tab.click("Clear selection")
  check_thumbs(tab)
}

test "only the slider that counts retakes gives a screen reader a bare number" {
  tab = open_tab("/")
  tab.click("Clash limits")
  expect spoken(tab, "Pitch limit") == "1.5 semitones"
  bare = css("input[type=range]:not([aria-valuetext])")
  expect tab.count(bare) == 1 and tab.name_of(bare) == "Retakes to preview"
}
