// What a mouse can do or find out, the keyboard can too.
import test_tabs { BrowserTab, css, open_tab }

with test_tabs

fn pick(tab: BrowserTab, words: Str) {
  tab.type("Find a clip", words)
  tab.press("enter")
}

test "typing a clip's words picks it, and gives its measurements" {
  tab = open_tab("/")
  pick(tab, " PENG")
  expect tab.is_visible("Prompts with “penguin”")
  expect tab.texts(css(".readings")) == ["“penguin” +2.5 dB, +2.3 semitones, +12 wpm"]

  // It follows four questions, "You found the" and "Does the", and comes before four habits.
  expect tab.count(css(".chart-pitch .tie")) == 10

  pick(tab, "unicorn")
  expect tab.is_visible("Prompts with “penguin”")
}

test "a retake that opens a join explains that when it has the focus" {
  tab = open_tab("/")
  tab.focus(css(".steps li:nth-child(8) .step"))
  tab.press("tab")
  test_tabs.wait(1s)
  expect tab.is_visible("It stops matching a clip that drifted with it.")
}
