// Recorded's rows, its count of progress, and what it says that each take has fixed.
import test_tabs { BrowserTab, css, open_tab }
import ./helpers/page {
  click_session, jarring_joins, listed_clips, log_take, press_for, progress, record_as_aimed,
  recorded_credits, set_limit,
}

with test_tabs

fn open_recorded() -> BrowserTab {
  tab = open_tab("/")
  tab.click("Recorded")
  tab
}

test "Recorded says how to begin, and then lists each clip with a take or a sign-off" {
  set_time_limit(120s)
  tab = open_tab("/")
  tab.click("Recorded")
  expect tab.is_visible(css(".how-to-begin")) and tab.count(css(".recorded")) == 0

  press_for(tab, "Show me the", "Save take")
  press_for(tab, "snowflakes", "Sign off")
  expect not tab.is_visible(css(".how-to-begin"))
  expect tab.texts(css(".recorded")) == [
    "snowflakes Take 1: +3.3 dB, +1.9 semitones, +13 wpm Signed off",
    "Show me the Take 2: +0.2 dB, +0.3 semitones, +1 wpm 23 joins fixed",
  ]
  expect progress(tab)
    == "23 of the originals’ 134 jarring joins are fixed, and none of today’s is new."

  for _ in 0..2 {
    tab.click(css(".recorded", showing: "Show me the"))
    expect tab.is_visible("Prompts with “Show me the”")
  }

  tab.click("Takes of “snowflakes”")
  tab.click("Withdraw sign-off")
  tab.click("Close")
  expect tab.texts(css(".recorded .words")) == ["Show me the"]
}

test "progress counts new joins too, at the current limits, and never counts a preview" {
  set_time_limit(120s)
  tab = open_tab("/")
  log_take(tab, "lion", "0", "−3.0", "0")
  tab.type("Retakes to preview", "5")
  tab.click("Recorded")
  expect progress(tab)
    == "0 of the originals’ 134 jarring joins are fixed, and 9 of today’s are new."

  tab.click("Back to today")
  set_limit(tab, "Pitch", 25)
  opened = (jarring_joins(tab).to_int() else panic("it's a number")) - 95
  expect progress(tab)
    == "0 of the originals’ 95 jarring joins are fixed, and {opened} of today’s are new."

  press_for(tab, "lion", "Use take 1")
  expect progress(tab)
    == "0 of the originals’ 95 jarring joins are fixed, and none of today’s is new."
  expect tab.texts(css(".recorded"))[0].starts_with("lion Take 1: ")
}

test "a take's figure outlasts a preview, a selection, a sign-off and a reload" {
  set_time_limit(120s)
  tab = open_recorded()
  log_take(tab, "Show me the", "+0.2", "+0.3", "+1")
  expect recorded_credits(tab) == "Show me the, 23 joins fixed"

  tab.click("Retakes (16)")
  tab.type("Retakes to preview", "5")
  tab.click("Recorded")
  expect tab.is_visible("Previewing 5 retakes")
    and recorded_credits(tab) == "Show me the, 23 joins fixed"

  click_session(tab, "Bedtime")
  expect recorded_credits(tab) == "Show me the, 23 joins fixed"

  press_for(tab, "Show me the", "Sign off")
  expect recorded_credits(tab) == "Show me the, 23 joins fixed"

  tab.reload()
  tab.click("Recorded")
  expect recorded_credits(tab) == "Show me the, 23 joins fixed"
}

test "a figure follows the limits" {
  set_time_limit(120s)
  tab = open_recorded()
  log_take(tab, "Show me the", "+0.2", "+0.3", "+1")
  set_limit(tab, "Speed", 30)
  expect recorded_credits(tab) == "Show me the, 10 joins fixed"
  expect progress(tab)
    == "10 of the originals’ 94 jarring joins are fixed, and 3 of today’s are new."
}

test "a figure follows the take in use, and take 1 has none" {
  set_time_limit(120s)
  tab = open_recorded()
  log_take(tab, "polar bear", "+0.2", "+1.4", "+3")
  expect recorded_credits(tab) == "polar bear, 5 joins fixed"
  log_take(tab, "polar bear", "0", "0", "0")
  expect recorded_credits(tab) == "polar bear, 8 joins fixed"
  press_for(tab, "polar bear", "Use take 2")
  expect recorded_credits(tab) == "polar bear, 5 joins fixed"
  press_for(tab, "polar bear", "Use take 1")
  expect recorded_credits(tab) == "polar bear"
}

test "each take has its own figure, even one that fixed nothing" {
  set_time_limit(120s)
  tab = open_recorded()
  for words in ["polar bear", "seal", "ten"] { log_take(tab, words, "0", "0", "0") }
  good = "seal, 8 joins fixed, polar bear, 8 joins fixed, ten, 8 joins fixed"
  expect recorded_credits(tab) == good

  log_take(tab, "lion", "0", "−3.0", "0")
  expect recorded_credits(tab) == "lion, 0 joins fixed, {good}"
  expect progress(tab)
    == "24 of the originals’ 134 jarring joins are fixed, and 9 of today’s are new."
}

test "the joins that a take opened aren't subtracted" {
  set_time_limit(120s)
  tab = open_recorded()
  log_take(tab, "white", "0", "0", "0")
  expect recorded_credits(tab) == "white, 7 joins fixed"
  expect progress(tab)
    == "7 of the originals’ 134 jarring joins are fixed, and 2 of today’s are new."
}

test "one join is singular, and a signed-off original has no figure" {
  set_time_limit(120s)
  tab = open_recorded()
  log_take(tab, "W", "0", "−0.7", "0")
  press_for(tab, "snowflakes", "Sign off")
  expect recorded_credits(tab) == "snowflakes, W, 1 join fixed"
}

test "a join that needs two takes goes to the one that was logged second, at any limits" {
  set_time_limit(240s)
  (tab, other) = (open_recorded(), open_recorded())
  for words in ["polar bear", "seal", "puffin", "penguin", "reindeer", "walrus", "Show me the"] {
    log_take(tab, words, "0", "0", "0")
  }

  tab.reload()
  tab.click("Recorded")
  for it in [tab, other] {
    expect recorded_credits(it).replace(" joins fixed", "")
      == "penguin, 8, walrus, 8, seal, 8, polar bear, 8, reindeer, 8, puffin, 8, Show me the, 29"
    expect progress(it).starts_with("77 of ")
  }

  set_limit(tab, "Speed", 30)
  expect recorded_credits(tab).replace(" joins fixed", "")
    == "penguin, 9, walrus, 9, seal, 8, polar bear, 8, reindeer, 8, puffin, 9, Show me the, 10"
  expect progress(tab).starts_with("61 of ")
}

test "a clip keeps a join through new takes and deletions, and lends it while on take 1" {
  set_time_limit(240s)
  tab = open_recorded()
  shared = "lion, 1 join fixed, Show me the, 22 joins fixed"
  log_take(tab, "lion", "0", "0", "+14")
  log_take(tab, "Show me the", "+0.2", "+0.3", "+1")
  expect recorded_credits(tab) == shared
  log_take(tab, "lion", "0", "0", "+10")
  expect recorded_credits(tab) == shared
  press_for(tab, "lion", "Delete take 2")
  expect recorded_credits(tab) == shared
  press_for(tab, "lion", "Use take 1")
  expect recorded_credits(tab) == "lion, Show me the, 23 joins fixed"
  press_for(tab, "lion", "Use take 3")
  expect recorded_credits(tab) == shared
}

test "a later take at the original pitch and speed lends its join too" {
  set_time_limit(120s)
  tab = open_recorded()
  log_take(tab, "lion", "0", "0", "+14")
  log_take(tab, "Show me the", "+0.2", "+0.3", "+1")
  log_take(tab, "lion", "+5.0", "−0.1", "+2")
  expect recorded_credits(tab) == "lion, 0 joins fixed, Show me the, 23 joins fixed"
}

test "a take gets nothing for a join that was fixed already" {
  set_time_limit(120s)
  tab = open_recorded()
  log_take(tab, "Show me the", "+0.2", "+0.3", "+1")
  log_take(tab, "lion", "0", "0", "+14")
  expect recorded_credits(tab) == "lion, 0 joins fixed, Show me the, 23 joins fixed"
}

test "all 17 retakes, logged in order as aimed, show what they fixed of the originals' joins" {
  set_time_limit(240s)
  tab = open_tab("/")
  for words in listed_clips(tab) { record_as_aimed(tab, words) }

  tab.click("Recorded")
  for row in ["Show me the, 23 joins", "polar bear, 9 joins", "snowflakes, 7 joins"] {
    expect recorded_credits(tab).contains(row)
  }

  expect progress(tab).starts_with("134 of ")
}

test "a join between two takes counts once, whichever tab logs or signs off which first" {
  set_time_limit(240s)
  takes = [("Show me the", "+0.2", "+0.3", "+1"), ("polar bear", "0", "0", "0")]
  first = each(0, 1)
  tabs = [open_recorded(), open_recorded()]
  both = "polar bear, {9 - first} joins fixed, Show me the, {23 + first} joins fixed"
  for at in [first, 1 - first] {
    (words, loudness, pitch, speed) = takes[at]
    log_take(tabs[at], words, loudness, pitch, speed)
  }

  for tab in tabs {
    expect recorded_credits(tab) == both and progress(tab).starts_with("32 of the originals’ 134 ")
  }

  press_for(tabs[0], takes[first].0, "Sign off")
  for tab in tabs { expect recorded_credits(tab) == both }
}

test "a figure fits beside Signed off on a phone, and is read with its row" {
  set_time_limit(120s)
  tab = open_recorded()
  tab.resize(each(320, 390, 440), 800)
  log_take(tab, "Which word starts with", "-8", "-4", "-50")
  press_for(tab, "Which word starts with", "Sign off")
  expect tab.name_of(css(".recorded"))
    == "Which word starts with Take 2: −8.0 dB, −4.0 semitones, −50 wpm Signed off 0 joins fixed"

  [about, badge, figure] = [".about", ".badge", ".credit"].map(
    part => tab.bounding_box(css(".recorded {part}"))
  ) else panic("there are three")
  expect badge.x + badge.width <= figure.x and figure.y < badge.y < figure.y + figure.height
  expect about.width >= 150.0 and not about.overlaps(badge) and not about.overlaps(figure)
  for part in ["html", ".lists .scroller", ".recorded"] {
    expect not tab.overflows_horizontally(css(part))
  }
}
