import test_tabs { css, open_tab }
import ./helpers/page { click_session, selection_reach }

with test_tabs

test "the table begins with the jarring prompts that are heard most" {
  tab = open_tab("/")
  expect selection_reach(tab)
    == "87 clips in 568 prompts, heard 388,243 times a week (100% of all plays)."
  expect tab.texts(css("td .sentence"))[..3]
    == ["Where is the polar bear", "Show me the sheep", "Where is the seal"]
  expect tab.texts(css(".plays"))[..3] == ["4,769", "3,129", "3,104"]
  expect tab.count(css(`td .seam.is-jarring[aria-label="2.2 semitones higher"]`)) == 1
}

test "clicking a session shows its prompts, and clicking it again shows them all" {
  tab = open_tab("/")
  click_session(tab, "Snow")
  expect selection_reach(tab)
    == "8 clips in 108 prompts, heard 75,686 times a week (19% of all plays)."
  expect tab.texts(css(".share-legend li")) == [
    "Jarring 100 prompts, 62,767 plays",
    "Uneven 0 prompts, 0 plays",
    "Smooth 8 prompts, 12,919 plays",
  ]
  expect tab.count(css(".chart-pitch .dot:not(.faded)")) == 8

  click_session(tab, "Snow")
  expect tab.is_visible("All prompts")
}

test "the bedtime session is far from the house voice, and yet all of its prompts are smooth" {
  tab = open_tab("/")
  click_session(tab, "Bedtime")
  expect tab.texts(css(".share-legend li")) == [
    "Jarring 0 prompts, 0 plays",
    "Uneven 0 prompts, 0 plays",
    "Smooth 12 prompts, 25,442 plays",
  ]

  tab.click("Clear selection")
  expect tab.is_visible("All prompts")
}

test "a new selection starts at the table's first page" {
  tab = open_tab("/")
  tab.click("Next page")
  click_session(tab, "Snow")
  expect tab.texts(css("td .sentence"))[0] == "Where is the polar bear"
}

test "a search finds a prompt by its words" {
  tab = open_tab("/")
  tab.type("Search prompts", "sweet moon")
  expect tab.texts(css("td .sentence")) == ["Sweet dreams, Mr. Moon"]
  expect tab.texts(css(".plays")) == ["5,426"] and tab.texts(css("td .verdict")) == ["Smooth"]
}

test "the table's filters narrow each other, and leave the line above it alone" {
  set_time_limit(120s)
  tab = open_tab("/")
  for (column, choice) in [("Game", "Counting"), ("Sounds", "Uneven")] {
    tab.click("Filter by {column}")
    tab.click(choice)
    tab.press("escape")
  }

  (prompts, plays) = (tab.texts(css("td .sentence")), tab.texts(css(".plays")))
  expect prompts.size == 8
  expect prompts[0] == "Can you count five shells" and plays[0] == "3,501"
  expect prompts[7] == "I can see three shells" and plays[7] == "490"
  expect selection_reach(tab).starts_with("87 clips in 568 prompts")
}

test "the bars are sized by plays" {
  tab = open_tab("/")
  click_session(tab, "Snow")
  expect tab.attribute(css(".shares .is-jarring"), "style")?.contains("62767") == true
  expect tab.attribute(css(".shares .is-smooth"), "style")?.contains("12919") == true

  // This is heard 3,104 times, and the selection's most heard prompt 4,769 times.
  bar = css(`tr:has([aria-label="Where is the seal"]) .track span`)
  expect tab.attribute(bar, "style")?.contains("65%") == true
}

test "clicking a session lets go of a clip from another one" {
  tab = open_tab("/")
  tab.click(css(".step", showing: "polar bear"))
  click_session(tab, "Bedtime")
  expect selection_reach(tab).starts_with("7 clips in 12 prompts")
}
