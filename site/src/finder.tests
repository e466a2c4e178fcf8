import test_tabs { css, open_tab }
import ./helpers/page { pick_clip, selection_title }
import ./library { invent }

with test_tabs

test "typing a clip's words picks it, and gives its measurements" {
  tab = open_tab("/")
  pick_clip(tab, " PENG")
  expect tab.is_visible("Prompts with “penguin”")
  expect tab.texts(css(".readings")) == ["“penguin” +2.5 dB, +2.3 semitones, +12 wpm"]

  // It follows four questions, "You found the" and "Does the", and comes before four habits.
  expect tab.count(css(".chart-pitch .tie")) == 10

  pick_clip(tab, "unicorn")
  expect tab.is_visible("Prompts with “penguin”")
}

test "a curly apostrophe finds a straight one, and words that no clip has say so" {
  tab = open_tab("/")
  pick_clip(tab, "that’s")
  expect selection_title(tab) == "Prompts with “That's right!”"

  tab.type("Find a clip", "unicorn")
  expect tab.is_visible("No clip has those words.")
}

test "every clip can be picked by its words, and then reads as its three dots do" {
  set_time_limit(960s)
  tab = open_tab("/")
  tab.type("Retakes to preview", "2")
  for clip in invent(6).clips {
    name = "“{clip.text}” "
    tips = ["loudness", "pitch", "speed"].map(chart => {
      tip = tab.attribute(css(".chart-{chart} [data-tip^=\"{name}\"]"), "data-tip")
        else panic("every dot has a tooltip")
      tip.replace(name, "")
    })

    // Each tip of a previewed clip has this note, and its reading has it once.
    note = if clip.text is "Show me the" | "polar bear" { ", in the preview" } else { "" }
    values = tips.map(tip => Text(tip.strip_suffix(note) else panic("every tip has the note")))
    pick_clip(tab, clip.text)
    expect tab.texts(css(".readings")) == [name + values.join(", ") + note]
  }
}
