// The ways of working the page, and of reading it back, that several files' tests share.
import json
import test_tabs { BrowserTab, css, open_tab }
import ../sound { Limits }

// `retakes` is how many are previewed.
pub data Scene { seed: Int, limits: Limits = Limits {}, retakes: Int = 0 }

pub fn open_scene(scene: Scene) -> BrowserTab {
  tab = open_tab("/")
  tab.store(:local, "settings", "\{\"seed\":{scene.seed},\"limits\":{json.encode(scene.limits)}}")
  tab.reload()
  tab.type("Retakes to preview", "{scene.retakes}")
  tab
}

pub fn set_limit(tab: BrowserTab, measure: Str, limit: Int) {
  tab.click("Clash limits")
  tab.type("{measure} limit", "{limit}")
  tab.press("escape")
}

fn only_text(tab: BrowserTab, selector: Str) -> Text {
  texts = tab.texts(css(selector))
  expect texts.size == 1
  texts[0]
}

// The jarring joins, the prompts that jar, their plays, and the uneven joins.
pub fn headline(tab: BrowserTab) -> List<Text> { tab.texts(css(".figures strong")) }

pub fn jarring_joins(tab: BrowserTab) -> Text { headline(tab)[0] }

pub fn click_session(tab: BrowserTab, name: Str) { tab.click(css(".session", showing: name)) }

pub fn pick_clip(tab: BrowserTab, words: Str) {
  tab.type("Find a clip", words)
  tab.press("enter")
}

pub fn selection_title(tab: BrowserTab) -> Text { only_text(tab, "#affected-title") }

// The line above the table of prompts, which counts the selection's clips, prompts and plays.
pub fn selection_reach(tab: BrowserTab) -> Text { only_text(tab, ".reach") }

pub fn open_prompt(tab: BrowserTab, sentence: Str) {
  tab.type("Search prompts", sentence)
  tab.click(sentence)
}

pub fn show_levels(tab: BrowserTab) { tab.click(css("[role=tab]", showing: "Level adjustments")) }

// The words of each clip on the list that's showing.
pub fn listed_clips(tab: BrowserTab) -> List<Text> { tab.texts(css(".step .words")) }

// Opens Recorded, and gives the words of each clip in it.
pub fn recorded_clips(tab: BrowserTab) -> List<Text> {
  tab.click("Recorded")
  tab.texts(css(".recorded .words"))
}

// Each of Recorded's rows' words, and then its figure if it has one.
pub fn recorded_credits(tab: BrowserTab) -> Text {
  tab.texts(css(".recorded .words, .recorded .credit")).join(", ")
}

pub fn progress(tab: BrowserTab) -> Text { only_text(tab, ".progress") }

pub fn open_takes(tab: BrowserTab, words: Str) {
  pick_clip(tab, words)
  tab.click("Takes and sign-off")
}

pub fn take_rows(tab: BrowserTab) -> List<Text> {
  tab.texts(css(".take-table td")).chunks(5).map(row => row.join(" ").trim())
}

pub const take_fields: List<Text> = ["Loudness (dB)", "Pitch (semitones)", "Speed (wpm)"]

pub fn entries(tab: BrowserTab) -> List<Text> { take_fields.map(field => tab.value(field)) }

// What the form says that its take would do.
pub fn forecast(tab: BrowserTab) -> Text { only_text(tab, ".outcome") }

// Fills the form in, and gives its forecast.
pub fn enter(tab: BrowserTab, loudness: Str, pitch: Str, speed: Str) -> Text {
  for at, text in [loudness, pitch, speed] { tab.type(take_fields[at], text) }
  forecast(tab)
}

pub fn save_and_close(tab: BrowserTab) {
  tab.click("Save take")
  tab.click("Close")
}

pub fn log_take(tab: BrowserTab, words: Str, loudness: Str, pitch: Str, speed: Str) {
  open_takes(tab, words)
  _ = enter(tab, loudness, pitch, speed)
  save_and_close(tab)
}

// Logs a retake from its row on the list, exactly as aimed, and signs it off.
pub fn record_as_aimed(tab: BrowserTab, words: Str) {
  tab.click("Log a take of “{words}”")
  for button in ["Save take", "Sign off", "Close"] { tab.click(button) }
}

// Opens a clip's takes, presses one of the dialog's buttons, and closes it again.
pub fn press_for(tab: BrowserTab, words: Str, button: Str) {
  open_takes(tab, words)
  tab.click(button)
  tab.click("Close")
}
