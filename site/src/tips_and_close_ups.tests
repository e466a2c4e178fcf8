// Reads what the dots and the close-ups say for drawn takes and previews, and compares it with the
// plain model.
import random { Rng }
import test_tabs { BrowserTab, css }
import ./helpers/page { Scene, open_prompt, open_scene, show_levels }
import ./helpers/stored { store_logbook }
import ./library { Library, invent }
import ./logbook { Logbook }
import ./model { Listing }
import ./prompts { ClipId, Join, Mix }
import ./sound { Limits, Sound }

with test_tabs

// `mix` is how the clips sound in the preview.
data Shown {
  library: Library,
  retaken: List<ClipId>,
  retakes: Listing,
  previewed: Size,
  today: Mix,
  mix: Mix,
}

fn Shown.is_previewed(self, clip: ClipId) -> Bool { @mix.sounds[clip] != @today.sounds[clip] }

// A quarter of the clips get a take that differs from the original in loudness.
fn show(tab: BrowserTab, seed: Int, previewed: Size, is_leveled: Bool, edit rng: Rng) -> Shown {
  library = invent(seed)
  var today = library.mix(Limits {}), logbook = Logbook {}, retaken = List<ClipId>()
  for clip, edit sound in today.sounds {
    if rng.below(4) > 0 { continue }
    sound = Sound { ..sound, loudness: rng.between(-40, 40) }
    expect logbook.apply(clip, :log(sound), Moment.epoch())
    retaken.push(clip)
  }

  store_logbook(tab, seed, logbook)
  tab.type("Retakes to preview", "{previewed}")
  retakes = model.listing(:retake, library.prompts, today)
  var mix = copy retakes.stages[previewed]
  if is_leveled {
    show_levels(tab)
    tab.click("Preview these adjustments")
    mix = model.listing(:level, library.prompts, mix).stages.last() else panic("it has a start")
  }

  Shown { library, retaken, retakes, previewed, today, mix }
}

fn check_tip(tip: Str, clip: ClipId, shown: Shown) {
  expect tip.contains("preview") == shown.is_previewed(clip)
  expect tip.contains("take 2") == (shown.retaken.has(clip) and not shown.is_previewed(clip))
}

fn check_story(story: Str, join: Join, shown: Shown) {
  clips = [join.first, join.second]
  for clip in clips {
    name = "“{shown.library.clips[clip].text}”"
    expect story.contains("{name} is previewed") == shown.is_previewed(clip)
    expect story.contains("{name} is on take 2")
      == (shown.retaken.has(clip) and not shown.is_previewed(clip))
  }

  expect story.contains("Recorded")
    == not clips.any(it => shown.retaken.has(it) or shown.is_previewed(it))

  (today, now) = (model.verdict(clips, shown.today), model.verdict(clips, shown.mix))
  expect story.ends_with("The preview fixed it.") == (now == :smooth and today != :smooth)
  expect story.ends_with("There’s nothing to fix.") == (now == :smooth and today == :smooth)
  if now != :jarring { return }

  // The first retake after which it doesn't jar is the one to name.
  for turn, step in shown.retakes.steps {
    after = model.verdict(clips, shown.retakes.stages[turn + 1])
    if turn < shown.previewed or after == :jarring { continue }
    promise = if after == :smooth { "fixes it" } else { "stops it jarring but leaves it uneven" }
    expect story.ends_with(
      "Retake {turn + 1}, of “{shown.library.clips[step.clip].text}”, {promise}."
    )
    return
  }

  expect story.ends_with("It’s left over at the end of the list.")
}

test "each tip and close-up says just where its sounds come from, and what fixes each join" {
  set_time_limit(240s)
  (seed, previewed, is_leveled) = each((6, 0, false), (6, 0, true), (64, 6, false), (32, 9, true))
  var rng = random.new(seed + previewed)
  tab = open_scene(Scene { seed })
  shown = show(tab, seed, previewed, is_leveled, edit rng)
  for id, clip in shown.library.clips {
    dot = css(".chart-{["loudness", "pitch", "speed"][id % 3]} [data-tip^=\"“{clip.text}”\"]")
    check_tip(tab.attribute(dot, "data-tip") else panic("every dot has a tip"), id, shown)
  }

  clashing = shown.library.prompts.filter(it => model.verdict(it.clips, shown.today) != :smooth)
  for _ in 0..12 {
    prompt = clashing[rng.below(clashing.size)]
    open_prompt(tab, shown.library.sentence(prompt.clips))
    (labels, stories) = (tab.texts(css(".takes small")), tab.texts(css(".stories p")))
    for at, clip in prompt.clips {
      check_tip(labels[at], clip, shown)
      expect labels[at].contains(", 202")
        == not (shown.retaken.has(clip) or shown.is_previewed(clip))
    }

    for at, join in prompt.joins() { check_story(stories[at], join, shown) }
    tab.click("Close")
  }
}
