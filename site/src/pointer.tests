import test_tabs { BrowserTab, css, open_blank_tab, open_tab }
import ./helpers/page { click_session, selection_reach, selection_title }

with test_tabs

const pitch_chart = css(".chart-pitch .plot")
const speed_chart = css(".chart-speed .plot")

// `share` is how far across the chart to point, from 0 to 1.
fn point(tab: BrowserTab, chart: Str, share: F64) {
  tab.point_at(chart, share * tab.bounding_box(chart).width, 17.0)
}

fn begin_drag(tab: BrowserTab, chart: Str, from: F64, to: F64) {
  point(tab, chart, from)
  tab.pointer_down()
  point(tab, chart, to)
}

fn drag(tab: BrowserTab, chart: Str, from: F64, to: F64) {
  begin_drag(tab, chart, from, to)
  tab.pointer_up()
}

test "a brush selects the clips under it, and stops at the chart's edge" {
  tab = open_tab("/")
  drag(tab, pitch_chart, 0.65, 1.1)
  expect selection_title(tab) == "Prompts with clips from +1.2 to +4.0 semitones"
  expect selection_reach(tab)
    == "8 clips in 108 prompts, heard 75,686 times a week (19% of all plays)."
  expect tab.attribute(css(".brush"), "x") == "65%"
    and tab.attribute(css(".brush"), "width") == "35%"

  point(tab, pitch_chart, 0.2)
  expect selection_title(tab) == "Prompts with clips from +1.2 to +4.0 semitones"
}

test "brushes and a session narrow each other, and a click clears one chart's brush" {
  tab = open_tab("/")
  drag(tab, pitch_chart, 0.35, -0.1)
  expect selection_reach(tab).starts_with("17 clips in 34 prompts, heard 43,767 times")
  drag(tab, speed_chart, 0.3, 0.9)
  expect selection_reach(tab).starts_with("10 clips in 22 prompts, heard 18,325 times")
  click_session(tab, "Bedtime")
  expect selection_reach(tab) == "No clips are in this selection. Widen it, or clear it."
  drag(tab, speed_chart, 0.9, 0.9)
  expect selection_title(tab)
    == "Prompts with clips from the Bedtime session and −4.0 to −1.2 semitones"
}

test "Escape in the middle of a drag brings back the selection from before it" {
  tab = open_tab("/")
  drag(tab, pitch_chart, 0.65, 0.9)
  begin_drag(tab, pitch_chart, 0.1, 0.4)
  expect selection_title(tab) == "Prompts with clips from −3.2 to −0.8 semitones"
  tab.press("escape")
  point(tab, pitch_chart, 0.3)
  tab.pointer_up()
  expect selection_title(tab) == "Prompts with clips from +1.2 to +3.2 semitones"
}

test "a touch that the browser takes over leaves no brush" {
  tab = open_blank_tab()
  tab.add_touch_screen()
  tab.visit("/")
  tab.finger_down(pitch_chart, 10.0, 17.0)
  tab.finger_move(pitch_chart, 70.0, 17.0)
  expect tab.count(css(".brush")) == 1
  tab.cancel_touch()
  expect selection_title(tab) == "All prompts"
}

test "clicking a dot ties it to its neighbors, and colors the ties that are over a limit" {
  tab = open_tab("/")
  tab.click(css(`.chart-loudness [data-tip^="“white”"]`))
  expect selection_title(tab) == "Prompts with “white”"

  // It follows four questions and comes before six shapes. Only one of those is much quieter.
  expect tab.count(css(".chart-loudness .tie")) == 10
  expect tab.attribute(css(".chart-loudness .tie.over"), "x1") == "55%"
  expect tab.attribute(css(".chart-loudness .tie.over"), "x2") == "21.25%"
  quiet = css(`.chart-loudness [data-tip^="“Can you spot the”"]`)
  expect tab.attribute(css(".chart-loudness .tie.over"), "y2") == tab.attribute(quiet, "cy")
}

test "a slider brushes too, takes in the clips at its very edge, and lets a picked clip go" {
  tab = open_tab("/")
  tab.click(css(`.chart-loudness [data-tip^="“white”"]`))
  tab.type("Pitch from", "23")
  expect selection_reach(tab).starts_with("3 clips in 33 prompts, heard 23,983 times")
  tab.type("Pitch to", "23")
  expect selection_reach(tab).starts_with("1 clip in 11 prompts")
}
