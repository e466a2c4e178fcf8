// The figures here are from the owner's cases.
import test_tabs { css, open_tab }
import ./helpers/page {
  enter, entries, forecast, headline, jarring_joins, listed_clips, open_takes, save_and_close,
  take_fields,
}

with test_tabs

test "a retake's form starts at its aim, whatever the preview, and saving it makes a new today" {
  set_time_limit(120s)
  previewed = each(0, 5)
  tab = open_tab("/")
  tab.type("Retakes to preview", "{previewed}")
  tab.click("Log a take of “Show me the”")
  expect entries(tab) == ["+0.2", "+0.3", "+1"]
  expect forecast(tab) == "This take fixes 23 jarring joins, and opens 0."
  expect tab.is_visible("Back to today") == (previewed > 0)

  tab.click("Save take")
  expect tab.is_visible("Take 2 is now in use.") and not tab.is_visible("Save take")
  tab.click("Close")
  expect not tab.is_visible("Back to today") and tab.is_visible("Prompts with “Show me the”")
  expect headline(tab) == ["111", "174", "101,744", "135"]
  expect listed_clips(tab).size == 16 and listed_clips(tab)[0] == "polar bear"

  tab.reload()
  expect headline(tab) == ["111", "174", "101,744", "135"]
}

test "a take that misses its aim stays on the list, with directions from that take" {
  set_time_limit(120s)
  tab = open_tab("/")
  tab.click("Log a take of “polar bear”")
  expect enter(tab, "+0.2", "+1.4", "+3") == "This take fixes 5 jarring joins, and opens 0."
  save_and_close(tab)
  expect jarring_joins(tab) == "129"
  expect listed_clips(tab).size == 17 and listed_clips(tab)[13] == "polar bear"
  expect tab.texts(css(".direction"))[13]
    == "Match house voice: 0.2 dB quieter, 1.4 semitones lower, 3 wpm slower"
  expect tab.texts(css(".credit"))[13] == "3 joins fixed"

  open_takes(tab, "polar bear")
  expect tab.is_visible("Log take 3") and entries(tab) == ["0", "0", "0"]
  expect forecast(tab) == "This take fixes 3 jarring joins, and opens 0."
  save_and_close(tab)
  expect jarring_joins(tab) == "126" and listed_clips(tab).size == 16
}

test "a clip that isn't on the list starts at its take in use, and not as it's previewed" {
  tab = open_tab("/")
  tab.click("Level adjustments (16)")
  tab.click(css(".step", showing: "Can you spot the"))
  readings = tab.texts(css(".readings"))
  tab.click("Preview these adjustments")
  expect tab.texts(css(".readings")) != readings

  tab.click("Takes and sign-off")
  start = entries(tab)
  expect readings == ["“Can you spot the” {start[0]} dB, {start[1]} semitones, {start[2]} wpm"]
  expect forecast(tab) == "This take fixes 0 jarring joins, and opens 0."

  // It's a new take all the same.
  save_and_close(tab)
  expect not tab.is_visible("Back to today")
}

test "a value that doesn't fit its chart is refused beside its field, and the ends are saved" {
  set_time_limit(120s)
  tab = open_tab("/")
  open_takes(tab, "lion")
  sentences = [
    "Enter a number from −8.0 to +8.0, in tenths.",
    "Enter a number from −4.0 to +4.0, in tenths.",
    "Enter a whole number from −50 to +50.",
  ]

  for (wrong, text) in [
    (0, "8.1"), (0, "1.25"), (0, "loud"), (0, ""), (1, "−4.1"), (2, "2.5"), (2, "51"),
  ] {
    tab.type(take_fields[wrong], text)
    tab.click("Save take")
    expect tab.texts(css(".refusal")).join("") == sentences[wrong]
    expect tab.texts(css(".field-{Measure.all[wrong].name} .refusal")) == [sentences[wrong]]
    expect tab.is_focused(take_fields[wrong])
      and tab.attribute(take_fields[wrong], "aria-invalid") == "true"
    expect forecast(tab) == "Correct the measurements to see what this take would fix."
    expect tab.is_visible("Log take 2")
    tab.type(take_fields[wrong], "0")
  }

  _ = enter(tab, "−8", "+4.0", "-50")
  save_and_close(tab)
  expect tab.texts(css(".readings"))[0].starts_with("“lion” −8.0 dB, +4.0 semitones, −50 wpm")
}
