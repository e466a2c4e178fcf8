import test_tabs { css, open_tab }
import ./helpers/page { Scene, jarring_joins, log_take, open_scene, press_for, show_levels }
import ./helpers/sheets { cells_under, download, download_lines, download_rows, offers }

with test_tabs

fn ranks(count: Size) -> List<Text> { List.filled_by(count, turn => "{turn + 1}") }

test "each list downloads as a spreadsheet" {
  tab = open_tab("/")
  retakes = download_lines(tab, "Download 17 retakes")
  tab.click("Level adjustments (16)")
  levels = download_lines(tab, "Download for no retakes")
  expect tab.downloads().map(file => file.name) == ["retake-list.csv", "level-list.csv"]

  expect retakes.size == 18
  expect retakes[2]
    == "2|polar bear|Snow|1.5 dB quieter|2.2 semitones lower|10 wpm slower|9|0|Where is the polar bear|1"
  expect levels[1].starts_with("1|Can you spot the|Ocean|4.8 dB louder|same pitch|same speed|16|5|")
}

test "the level list says which retakes it's for, and so does its sheet" {
  tab = open_tab("/")
  tab.click("Level adjustments (16)")
  rows = download_rows(tab, "Download for no retakes")
  expect rows[0][9..] == ["Retakes made first", "Take"] and rows[1][9..] == ["0", "1"]
  expect tab.texts(css(".preview small")) == [
    "They’re for the clips as they sound today. Retakes change them, so first preview those that you’ll record.",
  ]
}

test "with no preview, the sheets are for all the retakes, and a second level sheet is for none" {
  tab = open_tab("/")
  retake_offers = offers(tab)
  expect cells_under("Rank", download(tab)) == ranks(17)

  show_levels(tab)
  after_all = download(tab)
  expect not cells_under("Clip", after_all).has("snowflakes")
  expect cells_under("Retakes made first", after_all) == List<Text>.filled(15, "17")
  expect after_all[0]["Clip"] == "Can you spot the" and after_all[0]["Loudness"] == "4.6 dB louder"

  after_none = download(tab, offer: 1)
  expect cells_under("Clip", after_none).has("snowflakes")
  expect cells_under("Retakes made first", after_none) == List<Text>.filled(16, "0")
  expect after_none[0]["Clip"] == "Can you spot the"
  expect after_none[0]["Loudness"] == "4.8 dB louder"

  expect retake_offers == ["Download 17 retakes"]
  expect offers(tab) == ["Download for after all 17 retakes", "Download for no retakes"]
  expect jarring_joins(tab) == "134" and not tab.is_visible("Back to today")
}

test "with 5 retakes previewed, both sheets are for just those" {
  tab = open_scene(Scene { seed: 6, retakes: 5 })
  expect cells_under("Clip", download(tab)) == [
    "Show me the",
    "polar bear",
    "seal",
    "puffin",
    "penguin",
    "12 retakes are left out, and 75 joins still jar",
  ]
  expect offers(tab) == ["Download 5 retakes"]

  show_levels(tab)
  expect offers(tab) == ["Download for after 5 retakes"]
  expect cells_under("Retakes made first", download(tab)) == List<Text>.filled(16, "5")
  expect tab.is_visible("Previewing 5 retakes")
}

test "with 1 retake previewed, the buttons say so in the singular, and both sheets are for it" {
  tab = open_scene(Scene { seed: 6, retakes: 1 })
  expect offers(tab) == ["Download 1 retake"]
  expect cells_under("Clip", download(tab))
    == ["Show me the", "16 retakes are left out, and 111 joins still jar"]

  show_levels(tab)
  expect offers(tab) == ["Download for after 1 retake"]
  levels = download(tab)
  expect levels.size == 16 and levels[14]["Clip"] == "snowflakes"
  expect levels[14]["Check it in"] == "Can you count seven snowflakes (still clashes)"
}

test "a sheet with the whole retake list ends with its leftovers" {
  tab = open_scene(Scene { seed: 64, retakes: each(0, 20) })
  expect cells_under("Rank", download(tab)) == ranks(20) + List<Text>.filled(22, "Left over")
}

test "a sheet that stops short has no leftovers, and says what it leaves out" {
  sheet = download(open_scene(Scene { seed: 64, retakes: 8 }))
  expect cells_under("Rank", sheet) == ranks(8) + ["Left out"]
  expect sheet[8]["Clip"] == "12 retakes are left out, and 66 joins still jar"
}

test "with no retakes to make, there's one level sheet" {
  tab = open_tab("/")
  tab.store(:local, "settings", `{"limits":{"pitch":40,"speed":50}}`)
  expect tab.is_visible("Retakes (0)") and offers(tab).is_empty()

  show_levels(tab)
  expect cells_under("Retakes made first", download(tab)) == List<Text>.filled(17, "0")
  expect offers(tab) == ["Download for no retakes"]
}

test "a retake is checked in a prompt that no longer jars, or else the sheet says so" {
  (seed, rank, clip, prompt) = each(
    (7, 1, "Does the", "Does the whale have a tail?"),
    (8, 2, "Does the", "Does the zebra lay eggs? (still clashes)"),
    // This one is then uneven, which isn't the actor's concern.
    (6, 8, "ten", "Can you count ten shells"),
  )

  row = download(open_scene(Scene { seed }))[rank - 1]
  expect row["Clip"] == clip and row["Check it in"] == prompt
}

test "a level adjustment is checked in a prompt that's smooth by then" {
  tab = open_tab("/")
  show_levels(tab)
  checks = download(tab).map(row => "{row["Clip"]}|{row["Check it in"]}")
  expect checks[1] == "have a tail?|Does the lion have a tail?"
  expect checks[3] == "Does the|Does the sheep have a tail?"
}

test "a retake's row starts from the take in use, and says which that is" {
  set_time_limit(120s)
  tab = open_tab("/")
  log_take(tab, "polar bear", "+0.2", "+1.4", "+3")
  sheet = download(tab)
  expect sheet[13].values()[..7].join("|")
    == "14|polar bear|Snow|0.2 dB quieter|1.4 semitones lower|3 wpm slower|3"
  expect cells_under("Take", sheet).join("") == "11111111111112111"
}

test "a signed-off take that's too loud is adjusted, and never retaken" {
  set_time_limit(120s)
  tab = open_tab("/")
  log_take(tab, "polar bear", "+5.0", "0", "0")
  press_for(tab, "polar bear", "Sign off")
  clips = cells_under("Clip", download(tab))
  expect jarring_joins(tab) == "126"
  expect clips.size == 16 and not clips.has("polar bear")

  show_levels(tab)
  expect offers(tab)[0] == "Download for after all 16 retakes"
  row = download(tab)[7]
  expect ["Rank", "Clip", "Loudness", "Joins fixed", "Take"].map(heading => row[heading])
    == ["8", "polar bear", "5.0 dB quieter", "10", "2"]
}
