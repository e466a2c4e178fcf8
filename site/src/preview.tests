import test_tabs { css, open_tab }
import ./helpers/page { headline, log_take, press_for, show_levels }

with test_tabs

test "the bars show the jarring plays that are left after each retake" {
  tab = open_tab("/")
  expect tab.is_visible("After 5 retakes, jarring plays fall by 54%.")
  expect tab.count(css(".bar")) == 18

  tab.click(css(".bar:nth-child(2)"))
  expect tab.is_visible("After 1 retake, jarring plays fall by 25%.")
  expect tab.attribute(css(".bar.current"), "data-tip")
    == "101,744 jarring plays a week after 1 retake"
  expect tab.attribute(css(".bar.current"), "style")?.contains("75%") == true
}

test "previewing retakes changes the figures, the dots and the prompts, but not the list" {
  tab = open_tab("/")
  list = tab.texts(css(".step"))
  tab.type("Retakes to preview", "2")
  expect headline(tab) == ["102", "164", "87,923", "141"]
  expect tab.attribute(css(`.chart-pitch .is-smooth[data-tip^="“polar bear”"]`), "cx") == "50%"
  expect tab.texts(css("td .sentence"))[0] == "Where is the seal"
  expect tab.texts(css(".step")) == list and tab.count(css(".step.is-smooth")) == 2

  tab.click("Back to today")
  expect headline(tab) == ["134", "217", "135,257", "130"]
  expect tab.value("Retakes to preview") == "0" and not tab.is_visible("Back to today")
}

test "leveling alone clears the uneven joins, and none of the jarring ones" {
  tab = open_tab("/")
  tab.click("Level adjustments (16)")
  tab.click("Preview these adjustments")
  expect headline(tab) == ["134", "217", "135,257", "0"]

  tab.click("Back to today")
  expect not tab.is_checked("Preview these adjustments")
}

test "the level list follows the retakes, and the two together make every prompt smooth" {
  tab = open_tab("/")
  tab.type("Retakes to preview", "17")
  tab.click("Level adjustments (15)")
  expect tab.texts(css(".credit b"))[..2] == ["23", "21"]

  tab.click("Preview these adjustments")
  expect tab.is_visible("Previewing 17 retakes and 15 level adjustments")
  expect headline(tab) == ["0", "0", "0", "0"] and tab.texts(css(".example")) == ["None"]
}

test "a previewed sound's reading says so, and doesn't name the take that it started from" {
  set_time_limit(120s)
  tab = open_tab("/")
  log_take(tab, "polar bear", "+5.0", "0", "0")
  press_for(tab, "polar bear", "Sign off")
  show_levels(tab)
  tab.click("Preview these adjustments")
  dot = css(`.chart-loudness [data-tip^="“polar bear”"]`)
  expect tab.texts(css(".readings")) == ["“polar bear” +0.2 dB, 0 semitones, 0 wpm, in the preview"]
  expect tab.attribute(dot, "data-tip") == "“polar bear” +0.2 dB, in the preview"

  tab.click("Back to today")
  expect tab.texts(css(".readings"))
    == ["“polar bear” +5.0 dB, 0 semitones, 0 wpm, signed off on take 2"]
  expect tab.attribute(dot, "data-tip") == "“polar bear” +5.0 dB, signed off on take 2"
}
