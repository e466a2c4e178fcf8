// Reads the page for libraries, limits and previews other than those that it opens with, and
// compares it with the plain model.
import random
import test_tabs { BrowserTab, css }
import ./directions { carry_out }
import ./helpers/page {
  Scene, click_session, headline, listed_clips, open_scene, selection_reach, show_levels,
}
import ./helpers/sheets { download, download_lines, offers }
import ./library { Library, invent }
import ./model { Listing }
import ./prompts { ClipId, Mix, Prompt }
import ./sound { Limits, Sound, Verdict }
import ./steps { Remedy, Step }

with test_tabs

// The first levels a clip that opens a join with one that was fine, and the others have leftovers.
const scenes: List<Scene> = [
  Scene { seed: 32 },
  Scene { seed: 64, retakes: 5 },
  Scene { seed: 15, limits: Limits { loudness: 3, pitch: 3, speed: 4 }, retakes: 10 },
]

fn expected_lists(scene: Scene, library: Library) -> (Listing, Listing) {
  today = Mix { sounds: library.clips.map(clip => clip.sound), limits: scene.limits }
  retakes = model.listing(:retake, library.prompts, today)
  (retakes, model.listing(:level, library.prompts, retakes.stages[scene.retakes]))
}

fn words(clips: [ClipId], library: Library) -> Text {
  clips.map(clip => library.clips[clip].text).join(" ")
}

fn judged(verdict: Verdict, prompts: [Prompt], mix: Mix) -> List<Prompt> {
  prompts.filter(prompt => model.verdict(prompt.clips, mix) == verdict)
}

fn plays(prompts: [Prompt]) -> Text { prompts.sum(prompt => Int(prompt.plays)).with_commas() }

fn in_tenths(gap: Int) -> Text { (F64(gap.abs()) / 10.0).to_fixed(1) }

// How a step changes its clip's loudness, pitch and speed.
fn changes(list: Listing, turn: Size) -> (Text, Text, Text) {
  (from, to) = (list.stages[turn].sounds[list.steps[turn].clip], list.steps[turn].aim)
  (louder, higher, faster) =
    (to.loudness - from.loudness, to.pitch - from.pitch, to.speed - from.speed)
  (
    if louder == 0 {
      "same loudness"
    } else {
      "{in_tenths(louder)} dB {if louder > 0 { "louder" } else { "quieter" }}"
    },
    if higher == 0 {
      "same pitch"
    } else {
      "{in_tenths(higher)} semitones {if higher > 0 { "higher" } else { "lower" }}"
    },
    if faster == 0 {
      "same speed"
    } else {
      "{faster.abs()} wpm {if faster > 0 { "faster" } else { "slower" }}"
    },
  )
}

fn check_rows(tab: BrowserTab, remedy: Remedy, list: Listing, library: Library) {
  expect tab.texts(css(".rank")) == List.filled_by(list.steps.size, turn => "{turn + 1}")
  expect listed_clips(tab) == list.steps.map(step => words([step.clip], library))
  expect tab.texts(css(".credit")) == list.steps.map(step => {
    fixed = "{step.fixes.size.with_noun("join", "joins")} fixed"
    if step.opens.is_empty() { fixed } else { "{fixed} opens {step.opens.size}" }
  })

  (directions, effects) = (tab.texts(css(".direction")), tab.texts(css(".effect")))
  heard = model.joins_of(library.prompts)
  jarring = list.stages.map(stage => judged(:jarring, library.prompts, stage).size)
  for turn, step in list.steps {
    (loudness, pitch, speed) = changes(list, turn)
    session = "{library.sessions[library.clips[step.clip].session].name} session"
    if remedy == :level {
      times = model.plays_of(step.fixes, heard).with_commas()
      expect directions[turn] == "Make it {loudness}"
      expect effects[turn]
        == if step.fixes.is_empty() {
          "{session} · it needs a later adjustment too"
        } else {
          "{session} · the fix is heard {times} times a week"
        }
    } else {
      aim = if step.aim == Sound {} { "house voice" } else { "neighbors" }
      expect directions[turn] == "Match {aim}: {loudness}, {pitch}, {speed}"
      expect effects[turn] == "{session} · {relief(jarring[turn] - jarring[turn + 1])}"
    }
  }
}

fn relief(fewer: Int) -> Text {
  if fewer == 0 { return "as many prompts jar" }
  way = if fewer > 0 { "fewer" } else { "more" }
  fewer.abs().with_noun("{way} prompt jars", "{way} prompts jar")
}

// `retakes_first` has the retakes that a level sheet is for, and is none for the retake sheet.
fn check_download(
  tab: BrowserTab,
  offer: Str,
  list: Listing,
  library: Library,
  retakes_first: List<Step>?,
) {
  rows = download_lines(tab, offer)
  expect rows.size == 1 + list.steps.size + list.leftovers.size
  expect rows[0]
    == "Rank|Clip|Session|Loudness|Pitch|Speed|Joins fixed|Joins opened|Check it in"
      + if retakes_first is none { "|Take" } else { "|Retakes made first|Take" }
  remedy = if retakes_first is none { Remedy.retake } else { :level }
  for turn, step in list.steps {
    ending = match retakes_first {
      some(made) => "|{made.size}|{1 + made.count(it => it.clip == step.clip)}"
      none => "|1"
    }

    clip = library.clips[step.clip]
    (loudness, pitch, speed) = changes(list, turn)
    (example, note) =
      model.check_it_in(remedy, step.clip, step.fixes, library.prompts, list.stages[turn + 1])
    expect rows[turn + 1]
      == "{turn + 1}|{clip.text}|{library.sessions[clip.session].name}|{loudness}|{pitch}|{speed}|"
        + "{step.fixes.size}|{step.opens.size}|{words(example.clips, library)}{note}{ending}"
  }
}

test "every row, leftover and downloaded line of both lists is the model's" {
  set_time_limit(120s)
  scene = scenes[each(0..3)]
  library = invent(scene.seed)
  (retakes, levels) = expected_lists(scene, library)
  expect retakes.leftovers.is_empty() == (scene.seed == 32)
  expect levels.leftovers.is_empty()

  tab = open_scene(scene)
  for (title, remedy, list) in [
    ("Retakes", Remedy.retake, retakes),
    ("Level adjustments", Remedy.level, levels),
  ] {
    tab.click("{title} ({list.steps.size})")
    check_rows(tab, remedy, list, library)
    expect tab.texts(css(".leftovers .sentence"))
      == list.leftovers.map(join => words([join.first, join.second], library))
  }

  check_download(
    tab,
    offers(tab)[if scene.retakes == 0 { 1 } else { 0 }],
    levels,
    library,
    retakes.steps[..scene.retakes],
  )
  all = retakes.steps.size
  if scene.retakes == 0 {
    after_all = model.listing(:level, library.prompts, retakes.stages[all])
    check_download(tab, offers(tab)[0], after_all, library, retakes.steps)
  }

  tab.click("Retakes ({all})")
  previewed = download(tab)[..scene.retakes]
  tab.type("Retakes to preview", "0")
  check_download(tab, "Download {all} retakes", retakes, library, none)
  expect previewed == download(tab)[..scene.retakes]
}

fn carry_out_row(edit mix: Mix, row: Map<Text, Text>, library: Library) {
  clip = library.clips.find_where(it => it.text == row["Clip"]) else panic("there's no such clip")
  carry_out(edit mix.sounds[clip], "{row["Loudness"]}, {row["Pitch"]}, {row["Speed"]}")
}

// In the first, a join is uneven today and none is after the retakes, so one level sheet is empty.
// The last two preview all but one retake, and all of them.
const edge_scenes: List<Scene> = [
  Scene { seed: 0, limits: Limits { loudness: 60 } },
  Scene { seed: 25, retakes: 1 },
  Scene { seed: 84, retakes: 19 },
  Scene { seed: 84, retakes: 20 },
]

// Carries out every retake on the sheet, and then the first level sheet on offer.
fn check_both_sheets(tab: BrowserTab, scene: Scene) {
  library = invent(scene.seed)
  notice = tab.texts(css(".preview-notice"))
  retakes = download(tab).filter(row => row["Rank"].to_int() is not none)
  show_levels(tab)
  levels = download(tab)
  expect tab.texts(css(".preview-notice")) == notice

  var mix = library.mix(scene.limits)
  for row in retakes + levels { carry_out_row(edit mix, row, library) }
  for heard in model.joins_of(library.prompts) {
    expect model.verdict([heard.join.first, heard.join.second], mix) != :uneven
  }

  for row in levels { expect row["Retakes made first"] == "{retakes.size}" }
}

test "a studio that has only the two sheets ends up with no uneven join" {
  set_time_limit(120s)
  scene = (scenes + edge_scenes)[each(0..7)]
  check_both_sheets(open_scene(scene), scene)
}

test "the two sheets leave no uneven join, whatever the library, the limits and the preview" {
  set_time_limit(240s)
  var rng = random.new(each(0..8))
  limits = Limits {
    loudness: rng.between(1, 50),
    pitch: rng.between(1, 20),
    speed: rng.between(1, 20),
  }

  scene = Scene { seed: rng.below(1000), limits }
  tab = open_scene(scene)
  if rng.below(2) == 0 {
    tab.type("Retakes to preview", "{rng.below(tab.count(css(".bar")))}")
  }

  check_both_sheets(tab, scene)
}

test "the sheet names just the joins that its retakes leave, and no dot calls their clips fine" {
  set_time_limit(120s)
  scene = scenes[each(0..3)]
  tab = open_scene(scene)
  library = invent(scene.seed)
  var mix = library.mix(scene.limits), named = List<Text>()
  tab.type("Retakes to preview", "0")
  for row in download(tab) {
    if row["Rank"] == "Left over" {
      named.push(row["Clip"])
    } else {
      carry_out_row(edit mix, row, library)
    }
  }

  left = model.joins_of(library.prompts)
    .filter(it => model.verdict([it.join.first, it.join.second], mix) == :jarring)
    .map(it => [library.clips[it.join.first].text, library.clips[it.join.second].text])
  expect named == left.map(pair => pair.join(" / "))

  tab.type("Retakes to preview", "{scene.retakes}")
  for clip in library.clips {
    dot = ".chart-pitch [data-tip^=\"“{clip.text}”\"]"
    if left.any(pair => pair.has(clip.text)) {
      expect tab.count(css("{dot}:not(.is-fine):not(.is-smooth)")) == 1
    } else {
      expect tab.count(css("{dot}:not(.is-left-over)")) == 1
    }
  }
}

test "a leftover that doesn't jar today names the step that opens it" {
  scene = Scene { seed: 99, limits: Limits { pitch: 10 } }
  library = invent(scene.seed)
  (retakes, _) = expected_lists(scene, library)
  tab = open_scene(scene)
  expect tab.count(css(".leftovers .seam:not(.is-jarring)")) == 0
    and tab.count(css(".leftovers .seam.is-jarring")) == 0
  expect tab.texts(css(".leftovers li")) == retakes.leftovers.map(join => {
    clips = [join.first, join.second]
    since = retakes.stages.find_where(stage => model.verdict(clips, stage) == :jarring)
      else panic("a leftover clashes at the end")
    words(clips, library) + if since == 0 { "" } else { " opened by step {since}" }
  })
}

fn check_selection(tab: BrowserTab, clips: [ClipId], library: Library, mix: Mix) {
  affected = library.prompts.filter(prompt => prompt.clips.any(clip => clips.has(clip)))
  expect selection_reach(tab)
    .starts_with("{clips.size} clips in {affected.size} prompts, heard {plays(affected)} times")
  expect tab.count(css(".chart-pitch .dot:not(.faded)")) == clips.size
  for (label, verdict) in [
    ("Jarring", Verdict.jarring),
    ("Uneven", Verdict.uneven),
    ("Smooth", Verdict.smooth),
  ] {
    prompts = judged(verdict, affected, mix)
    expect tab.texts(css(".share-legend .is-{verdict.name}"))
      == ["{label} {prompts.size.with_noun("prompt", "prompts")}, {plays(prompts)} plays"]
  }
}

test "in a preview, the headline, each session and each brush show the model's figures" {
  set_time_limit(120s)
  scene = Scene { seed: 64, retakes: 5 }
  library = invent(scene.seed)
  mix = expected_lists(scene, library).1.stages[0]
  tab = open_scene(scene)

  verdicts =
    model.joins_of(library.prompts).map(it => model.verdict([it.join.first, it.join.second], mix))
  jarring = judged(:jarring, library.prompts, mix)
  expect headline(tab) == [
    "{verdicts.count(it => it == :jarring)}",
    "{jarring.size}",
    plays(jarring),
    "{verdicts.count(it => it == :uneven)}",
  ]
  expect tab.texts(css(".example"))
    == [words(jarring.sorted_by(it => -Int(it.plays))[0].clips, library)]

  ids = List.filled_by(library.clips.size, id => ClipId(id))
  for row, session in library.sessions {
    click_session(tab, session.name)
    check_selection(tab, ids.filter(id => library.clips[id].session == row), library, mix)
  }

  // Zero is in each brush, so it takes in the clips that were retaken in the house voice.
  for (chart, readings) in [
    ("Loudness", mix.sounds.map(it => it.loudness)),
    ("Pitch", mix.sounds.map(it => it.pitch)),
    ("Speed", mix.sounds.map(it => it.speed)),
  ] {
    tab.click("Clear selection")
    tab.type("{chart} from", "0")
    tab.type("{chart} to", "4")
    check_selection(tab, ids.filter(id => 0 <= readings[id] <= 4), library, mix)
  }
}
