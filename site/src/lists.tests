import test_tabs { css, open_tab }
import ./helpers/page {
  Scene, click_session, jarring_joins, listed_clips, log_take, open_scene, press_for, progress,
  selection_reach, set_limit,
}
import ./helpers/sheets { download_lines, download_rows }

with test_tabs

test "the retake list gives each clip its rank, its credit and its direction" {
  tab = open_tab("/")
  expect listed_clips(tab).join(", ")
    == "Show me the, polar bear, seal, puffin, penguin, reindeer, walrus, ten, seven, nine, "
      + "eight, snowflakes, white, diamond, W, F, R"

  // These add up to the 134 joins that jar today, and the three that are opened along the way.
  expect tab.texts(css(".credit b")).join(" ") == "23 9 9 9 9 9 9 8 8 8 8 9 7 6 2 2 2"
  expect tab.texts(css(".opens")) == ["opens 1", "opens 1", "opens 1"]

  expect tab.texts(css(".effect"))[0] == "Extras session · 43 fewer prompts jar"
  expect tab.texts(css(".direction"))[1]
    == "Match house voice: 1.5 dB quieter, 2.2 semitones lower, 10 wpm slower"
  expect tab.texts(css(".direction"))[14]
    == "Match neighbors: 1.3 dB louder, 3.0 semitones lower, 36 wpm slower"
}

test "clashes in loudness alone have a list of their own" {
  tab = open_tab("/")
  tab.click("Level adjustments (16)")
  expect listed_clips(tab)[..2] == ["Can you spot the", "have a tail?"]
  expect tab.texts(css(".direction"))[..2] == ["Make it 4.8 dB louder", "Make it 5.0 dB quieter"]
  expect tab.texts(css(".effect"))[0] == "Ocean session · the fix is heard 13,422 times a week"
  expect tab.texts(css(".credit b")).join(" ") == "16 14 14 13 13 13 9 8 8 8 8 4 2 2 2 1"
}

test "clicking a retake shows its prompts, whatever was selected, and a second click lets it go" {
  tab = open_tab("/")
  click_session(tab, "Bedtime")
  tab.click(css(".step", showing: "polar bear"))
  expect selection_reach(tab)
    == "1 clip in 11 prompts, heard 17,389 times a week (4% of all plays)."
  tab.click(css(".step", showing: "polar bear"))
  expect tab.is_visible("All prompts")
}

test "each list downloads as a spreadsheet" {
  tab = open_tab("/")
  retakes = download_lines(tab, "Download 17 retakes")
  tab.click("Level adjustments (16)")
  levels = download_lines(tab, "Download for no retakes")
  expect tab.downloads().map(file => file.name) == ["retake-list.csv", "level-list.csv"]

  expect retakes.size == 18
  expect retakes[2]
    == "2|polar bear|Snow|1.5 dB quieter|2.2 semitones lower|10 wpm slower|9|0|Where is the polar bear|1"
  expect levels[1].starts_with("1|Can you spot the|Ocean|4.8 dB louder|same pitch|same speed|16|5|")
}

test "the level list says which retakes it's for, and so does its sheet" {
  tab = open_tab("/")
  tab.click("Level adjustments (16)")
  rows = download_rows(tab, "Download for no retakes")
  expect rows[0][9..] == ["Retakes made first", "Take"] and rows[1][9..] == ["0", "1"]
  expect tab.texts(css(".preview small")) == [
    "They’re for the clips as they sound today. Retakes change them, so first preview those that you’ll record.",
  ]
}

test "a leftover names its signed-off clips, and the list says what the sign-offs cost" {
  set_time_limit(120s)
  tab = open_tab("/")
  press_for(tab, "snowflakes", "Sign off")
  left = tab.texts(css(".leftovers li"))
  expect left.size == 23 and left.count(it => it.contains("signed off")) == 7
  expect left.count(it => it.ends_with(" snowflakes (“snowflakes” is signed off)")) == 7
  expect tab.is_visible("With no sign-offs, there would be none.")

  press_for(tab, "two", "Sign off")
  expect tab.is_visible("(“two” and “snowflakes” are signed off)")
}

test "the count with no sign-offs shows with any sign-off, and goes by the takes in use" {
  set_time_limit(120s)
  tab = open_scene(Scene { seed: 64 })
  expect tab.is_visible("22 joins left over") and tab.count(css(".leftovers p")) == 1
  press_for(tab, "Mr. Moon", "Sign off")
  expect tab.is_visible("With no sign-offs, there would be 22.")

  log_take(tab, "red", "0", "0", "0")
  expect tab.count(css(".leftovers")) == 0
  for words in listed_clips(tab)[..3] { press_for(tab, words, "Sign off") }
  expect tab.is_visible("With no sign-offs, there would be none.")
}

test "Recorded says how to begin, and then lists each clip with a take or a sign-off" {
  set_time_limit(120s)
  tab = open_tab("/")
  tab.click("Recorded")
  expect tab.is_visible(css(".how-to-begin")) and tab.count(css(".recorded")) == 0

  press_for(tab, "Show me the", "Save take")
  press_for(tab, "snowflakes", "Sign off")
  expect not tab.is_visible(css(".how-to-begin"))
  expect tab.texts(css(".recorded")) == [
    "snowflakes Take 1: +3.3 dB, +1.9 semitones, +13 wpm Signed off",
    "Show me the Take 2: +0.2 dB, +0.3 semitones, +1 wpm 23 joins fixed",
  ]
  expect progress(tab)
    == "23 of the originals’ 134 jarring joins are fixed, and none of today’s is new."

  for _ in 0..2 {
    tab.click(css(".recorded", showing: "Show me the"))
    expect tab.is_visible("Prompts with “Show me the”")
  }

  tab.click("Takes of “snowflakes”")
  tab.click("Withdraw sign-off")
  tab.click("Close")
  expect tab.texts(css(".recorded .words")) == ["Show me the"]
}

test "progress counts new joins too, at the current limits, and never counts a preview" {
  set_time_limit(120s)
  tab = open_tab("/")
  log_take(tab, "lion", "0", "−3.0", "0")
  tab.type("Retakes to preview", "5")
  tab.click("Recorded")
  expect progress(tab)
    == "0 of the originals’ 134 jarring joins are fixed, and 9 of today’s are new."

  tab.click("Back to today")
  set_limit(tab, "Pitch", 25)
  opened = (jarring_joins(tab).to_int() else panic("it's a number")) - 95
  expect progress(tab)
    == "0 of the originals’ 95 jarring joins are fixed, and {opened} of today’s are new."

  press_for(tab, "lion", "Use take 1")
  expect progress(tab)
    == "0 of the originals’ 95 jarring joins are fixed, and none of today’s is new."
  expect tab.texts(css(".recorded"))[0].starts_with("lion Take 1: ")
}

test "all three tabs fit on a phone" {
  tab = open_tab("/")
  tab.resize(320, 640)
  expect not tab.overflows_horizontally(css("[role=tablist]"))
}
