import test_tabs { css, open_tab }
import ./helpers/page { headline, jarring_joins, log_take, press_for, show_levels }

with test_tabs

test "the bars show the jarring plays that are left after each retake" {
  tab = open_tab("/")
  expect tab.is_visible("After 5 retakes, jarring plays fall by 54%.")
  expect tab.count(css(".bar")) == 18

  tab.click(css(".bar:nth-child(2)"))
  expect tab.is_visible("After 1 retake, jarring plays fall by 25%.")
  expect tab.attribute(css(".bar.current"), "data-tip")
    == "101,744 jarring plays a week after 1 retake"
  expect tab.attribute(css(".bar.current"), "style")?.contains("75%") == true
}

test "previewing retakes changes the figures, the dots and the prompts, but not the list" {
  tab = open_tab("/")
  list = tab.texts(css(".step"))
  tab.type("Retakes to preview", "2")
  expect headline(tab) == ["102", "164", "87,923", "141"]
  expect tab.attribute(css(`.chart-pitch .is-smooth[data-tip^="“polar bear”"]`), "cx") == "50%"
  expect tab.texts(css("td .sentence"))[0] == "Where is the seal"
  expect tab.texts(css(".step")) == list and tab.count(css(".step.is-smooth")) == 2

  tab.click("Back to today")
  expect headline(tab) == ["134", "217", "135,257", "130"]
  expect tab.value("Retakes to preview") == "0" and not tab.is_visible("Back to today")
}

test "leveling alone clears the uneven joins, and none of the jarring ones" {
  tab = open_tab("/")
  tab.click("Level adjustments (16)")
  tab.click("Preview these adjustments")
  expect headline(tab) == ["134", "217", "135,257", "0"]

  tab.click("Back to today")
  expect not tab.is_checked("Preview these adjustments")
}

test "the level list follows the retakes, and the two together make every prompt smooth" {
  tab = open_tab("/")
  tab.type("Retakes to preview", "17")
  tab.click("Level adjustments (15)")
  expect tab.texts(css(".credit b"))[..2] == ["23", "21"]

  tab.click("Preview these adjustments")
  expect tab.is_visible("Previewing 17 retakes and 15 level adjustments")
  expect headline(tab) == ["0", "0", "0", "0"] and tab.texts(css(".example")) == ["None"]
}

test "a previewed sound's reading says so, and doesn't name the take that it started from" {
  set_time_limit(120s)
  tab = open_tab("/")
  log_take(tab, "polar bear", "+5.0", "0", "0")
  press_for(tab, "polar bear", "Sign off")
  show_levels(tab)
  tab.click("Preview these adjustments")
  dot = css(`.chart-loudness [data-tip^="“polar bear”"]`)
  expect tab.texts(css(".readings")) == ["“polar bear” +0.2 dB, 0 semitones, 0 wpm, in the preview"]
  expect tab.attribute(dot, "data-tip") == "“polar bear” +0.2 dB, in the preview"

  tab.click("Back to today")
  expect tab.texts(css(".readings"))
    == ["“polar bear” +5.0 dB, 0 semitones, 0 wpm, signed off on take 2"]
  expect tab.attribute(dot, "data-tip") == "“polar bear” +5.0 dB, signed off on take 2"
}

test "limits that empty the list also end its preview" {
  tab = open_tab("/")
  tab.type("Retakes to preview", "17")
  tab.click("Clash limits")
  tab.type("Pitch limit", "40")
  tab.type("Speed limit", "50")
  expect tab.is_visible("No join jumps in pitch or speed. The actor can stay home.")
  expect not tab.is_visible("Back to today")

  tab.click("Use the usual limits")
  expect jarring_joins(tab) == "134"
}

test "new recordings in another tab end this one's preview" {
  tab = open_tab("/")
  tab.type("Retakes to preview", "5")
  open_tab("/").click("Invent new recordings")
  expect jarring_joins(tab) == "219"
}

test "whatever change of settings cuts a preview short, undoing it doesn't bring the rest back" {
  set_time_limit(120s)
  (settings, left) = each(
    (`{"seed":7}`, ""),
    (`{"limits":{"loudness":999}}`, "Previewing 17 retakes"),
    (`{"limits":{"loudness":999,"pitch":25}}`, "Previewing 14 retakes"),
    (`{"limits":{"loudness":999,"pitch":40,"speed":50}}`, ""),
  )

  tab = open_tab("/")
  tab.type("Retakes to preview", "17")
  tab.click("Level adjustments (15)")
  tab.click("Preview these adjustments")
  for saved in [settings, `{}`] {
    tab.store(:local, "settings", saved)
    expect tab.texts(css(".preview-notice [role=status]")).join("") == left
  }
}

test "another tab's take ends this one's preview, and takes outlast a change of limits" {
  set_time_limit(120s)
  (first, second) = (open_tab("/"), open_tab("/"))
  first.type("Retakes to preview", "5")
  press_for(second, "Show me the", "Save take")
  expect jarring_joins(first) == "111" and not first.is_visible("Back to today")

  first.click("Clash limits")
  first.type("Pitch limit", "25")
  first.click("Use the usual limits")
  second.reload()
  expect jarring_joins(second) == "111"
}
