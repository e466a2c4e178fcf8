// The figures in most page tests are for the library that the page opens with. They were worked out
// from its measurements by a separate program. See other_libraries.tests for the rest.
import test_tabs { css, open_tab }

with test_tabs

test "the summary counts the joins, the prompts and their plays" {
  tab = open_tab("/")
  expect tab.texts(css(".figures dd")) == [
    "134 of 418 jump in pitch or speed",
    "217 of 568, made from 87 clips",
    "135,257 35% of all that children hear",
    "130 jump in loudness alone",
    "Where is the polar bear 4,769 times a week",
  ]
}

test "each chart puts a clip at its own measurement, in its session's row" {
  tab = open_tab("/")
  expect tab.count(css(".chart-pitch .dot")) == 87

  // The penguin is 2.5 dB loud, 2.3 semitones high and 12 wpm fast, and is from the ninth session.
  expect tab.attribute(css(`.chart-loudness [data-tip="“penguin” +2.5 dB"]`), "cx") == "65.625%"
  expect tab.attribute(css(`.chart-pitch [data-tip="“penguin” +2.3 semitones"]`), "cx") == "78.75%"
  penguin = css(`.chart-speed [data-tip="“penguin” +12 wpm"]`)
  expect tab.attribute(penguin, "cx") == "62%"
  expect 8.0 * 34.0 < (tab.attribute(penguin, "cy")?.to_float() else 0.0) < 9.0 * 34.0

  // "snowflakes" is on both lists, and is drawn as a retake.
  expect tab.count(css(".chart-speed .dot.is-jarring")) == 17
  expect tab.count(css(".chart-speed .dot.is-uneven")) == 15
}

test "on a phone, nothing runs off the side, and one chart shows at a time" {
  tab = open_tab("/")
  tab.resize(360, 800)
  expect not tab.overflows_horizontally(css("html"))
  expect tab.is_visible(css(".chart-pitch")) and not tab.is_visible(css(".chart-speed"))
  tab.click("Speed")
  expect tab.is_visible(css(".chart-speed")) and not tab.is_visible(css(".chart-pitch"))
}

test "the page survives being used at random" {
  set_time_limit(120s)
  open_tab("/").run_random_steps(60)
}
