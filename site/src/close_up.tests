import test_tabs { css, open_tab }
import ./helpers/page { log_take, open_prompt, press_for }

with test_tabs

test "a close-up gives every gap, and names the step that fixes each clash" {
  tab = open_tab("/")
  open_prompt(tab, "That's right! You found the seal")
  expect tab.texts(css(".gap text")) == [
    "3.8 dB quieter",
    "0.9 dB louder",
    "0.6 semitones higher",
    "1.6 semitones higher",
    "4 wpm slower",
    "10 wpm faster",
  ]
  expect tab.texts(css(".score h3 small"))
    == ["limit 3.0 dB", "limit 1.5 semitones", "limit 16 wpm"]
  expect tab.texts(css(".gap.over text")) == ["3.8 dB quieter", "1.6 semitones higher"]
  expect tab.texts(css(".stories p")) == [
    "Recorded 15 months apart. Level adjustment 16, of “That's right!”, fixes it.",
    "Recorded 19 months apart. Retake 3, of “seal”, fixes it.",
  ]

  // The pitch rises from +0.5 to +2.1 semitones, and so does its line.
  rise = css(".contour-pitch .over line")
  expect tab.attribute(rise, "y1") == "34.5%" and tab.attribute(rise, "y2") == "20.1%"

  tab.click("Close")
  expect tab.count(css(".close-up")) == 0
}

test "a close-up follows the preview" {
  tab = open_tab("/")
  tab.type("Retakes to preview", "3")
  open_prompt(tab, "Well done! You found the seal")
  expect tab.texts(css(".stories p")) == [
    "Recorded on the same day. There’s nothing to fix.",
    "“seal” is previewed. The preview fixed it.",
  ]
}

test "a close-up names a later take in place of its date, and of the months apart" {
  set_time_limit(120s)
  tab = open_tab("/")
  log_take(tab, "seal", "0", "0", "0")
  open_prompt(tab, "Well done! You found the seal")
  expect tab.texts(css(".takes small"))[1..] == ["Launch, Feb 11, 2025", "Snow, take 2"]
  expect tab.texts(css(".stories p")) == [
    "Recorded on the same day. There’s nothing to fix.",
    "“seal” is on take 2. There’s nothing to fix.",
  ]

  tab.click("Close")
  log_take(tab, "You found the", "0", "0", "0")
  press_for(tab, "You found the", "Save take")
  open_prompt(tab, "Well done! You found the seal")
  expect tab.texts(css(".stories p"))[1]
    == "“You found the” is on take 3, and “seal” is on take 2. There’s nothing to fix."
}

test "a close-up marks a previewed clip, and says that the preview fixed its join" {
  tab = open_tab("/")
  tab.type("Retakes to preview", "17")
  open_prompt(tab, "Hooray! You found the seal")
  expect tab.texts(css(".takes small"))[1..] == ["Launch, Feb 11, 2025", "Snow, previewed"]
  expect tab.texts(css(".stories p")) == [
    "Recorded 4 months apart. There’s nothing to fix.",
    "“seal” is previewed. The preview fixed it.",
  ]
}

test "a close-up says when a retake would leave a join uneven" {
  tab = open_tab("/")
  open_prompt(tab, "Can you count ten shells")
  expect tab.texts(css(".stories p")) == [
    "Recorded 17 months apart. Retake 8, of “ten”, fixes it.",
    "Recorded 8 months apart. Retake 8, of “ten”, stops it jarring but leaves it uneven.",
  ]
}
