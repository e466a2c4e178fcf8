// The example in README.md. If a figure changes here, change it there too.
import test_tabs { css, open_tab }
import ./helpers/page { entries, forecast, jarring_joins, listed_clips, show_levels }
import ./helpers/sheets { cells_under, download, offers }

with test_tabs

test "the README's example runs as shown" {
  set_time_limit(120s)
  tab = open_tab("/")
  expect jarring_joins(tab) == "134" and tab.is_visible("of 418 jump in pitch or speed")
  expect listed_clips(tab).size == 17 and listed_clips(tab)[0] == "Show me the"
  expect tab.texts(css(".credit"))[0] == "23 joins fixed"
  expect tab.texts(css(".direction"))[0]
    == "Match neighbors: 1.2 dB louder, 0.4 semitones lower, 29 wpm slower"

  tab.type("Retakes to preview", "5")
  expect jarring_joins(tab) == "75"
  expect tab.is_visible("After 5 retakes, jarring plays fall by 54%.")

  expect offers(tab) == ["Download 5 retakes"]
  expect cells_under("Clip", download(tab))[5..]
    == ["12 retakes are left out, and 75 joins still jar"]
  show_levels(tab)
  expect offers(tab) == ["Download for after 5 retakes"] and download(tab).size == 16

  tab.click("Retakes (17)")
  tab.click("Log a take of “Show me the”")
  expect entries(tab) == ["+0.2", "+0.3", "+1"] and tab.is_visible("Previewing 5 retakes")
  expect forecast(tab) == "This take fixes 23 jarring joins, and opens 0."
  tab.click("Save take")
  expect not tab.is_visible("Previewing 5 retakes")

  tab.click("Sign off")
  tab.click("Close")
  expect jarring_joins(tab) == "111" and listed_clips(tab).size == 16
  tab.click("Recorded")
  expect tab.texts(css(".recorded"))
    == ["Show me the Take 2: +0.2 dB, +0.3 semitones, +1 wpm Signed off 23 joins fixed"]
}
