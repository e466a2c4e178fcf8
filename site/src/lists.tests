import test_tabs { css, open_tab }
import ./helpers/page {
  Scene, click_session, headline, listed_clips, open_scene, selection_reach, show_levels,
}

with test_tabs

test "the retake list gives each clip its rank, its credit and its direction" {
  tab = open_tab("/")
  expect listed_clips(tab).join(", ")
    == "Show me the, polar bear, seal, puffin, penguin, reindeer, walrus, ten, seven, nine, "
      + "eight, snowflakes, white, diamond, W, F, R"

  // These add up to the 134 joins that jar today, and the three that are opened along the way.
  expect tab.texts(css(".credit b")).join(" ") == "23 9 9 9 9 9 9 8 8 8 8 9 7 6 2 2 2"
  expect tab.texts(css(".opens")) == ["opens 1", "opens 1", "opens 1"]

  expect tab.texts(css(".effect"))[0] == "Extras session · 43 fewer prompts jar"
  expect tab.texts(css(".direction"))[1]
    == "Match house voice: 1.5 dB quieter, 2.2 semitones lower, 10 wpm slower"
  expect tab.texts(css(".direction"))[14]
    == "Match neighbors: 1.3 dB louder, 3.0 semitones lower, 36 wpm slower"
}

test "clashes in loudness alone have a list of their own" {
  tab = open_tab("/")
  tab.click("Level adjustments (16)")
  expect listed_clips(tab)[..2] == ["Can you spot the", "have a tail?"]
  expect tab.texts(css(".direction"))[..2] == ["Make it 4.8 dB louder", "Make it 5.0 dB quieter"]
  expect tab.texts(css(".effect"))[0] == "Ocean session · the fix is heard 13,422 times a week"
  expect tab.texts(css(".credit b")).join(" ") == "16 14 14 13 13 13 9 8 8 8 8 4 2 2 2 1"
}

test "clicking a retake shows its prompts, whatever was selected, and a second click lets it go" {
  tab = open_tab("/")
  click_session(tab, "Bedtime")
  tab.click(css(".step", showing: "polar bear"))
  expect selection_reach(tab)
    == "1 clip in 11 prompts, heard 17,389 times a week (4% of all plays)."
  tab.click(css(".step", showing: "polar bear"))
  expect tab.is_visible("All prompts")
}

test "all three tabs fit on a phone" {
  tab = open_tab("/")
  tab.resize(320, 640)
  expect not tab.overflows_horizontally(css("[role=tablist]"))
}

test "a loud clip gets its level adjustment, even if that opens a join with one that was fine" {
  tab = open_scene(Scene { seed: 32 })
  show_levels(tab)
  expect listed_clips(tab).has("have a tail?")

  tab.click("Preview these adjustments")
  expect headline(tab) == ["122", "237", "149,603", "0"]
}
