// Which clips someone has picked out, and which prompts those affect.
import widgets/range_slider { Range }
import ./axis { axis_of }
import ./library { Library }
import ./prompts { ClipId, Mix, Prompt }
import ./sound { Measure, Sound }
import ./tally { Tally }

// A clip is selected if it passes all of these. `ranges` has one for each measure, which is the
// whole axis until that chart is brushed.
pub data Selection {
  clip: ClipId? = none,
  session: Size? = none,
  ranges: List<Range> = Measure.all.map(whole_axis),
} where ranges.size == Measure.all.size

pub fn whole_axis(measure: Measure) -> Range {
  reach = axis_of(measure).reach
  Range { low: -reach, high: reach }
}

pub fn Selection.brush(self, measure: Measure) -> Range? {
  range = @ranges[Int(measure)]
  if range == whole_axis(measure) { none } else { range }
}

// A brush takes in both of its ends. A chart that isn't brushed lets through even what's off it.
spec fn passes(value: Int, range: Range, reach: Int) -> Bool {
  range.low <= value <= range.high or (range.low == -reach and range.high == reach)
}

spec fn Selection.selects(self, id: ClipId, session: Size, sound: Sound) -> Bool {
  (@clip is none or @clip == id)
    and (@session is none or @session == session)
    and passes(sound.loudness, @ranges[Int(Measure.loudness)], axis_of(:loudness).reach)
    and passes(sound.pitch, @ranges[Int(Measure.pitch)], axis_of(:pitch).reach)
    and passes(sound.speed, @ranges[Int(Measure.speed)], axis_of(:speed).reach)
}

// Brushes go by how the clips sound in `mix`, which is where the charts draw them.
pub fn Selection.clips(self, library: Library, mix: Mix) -> Set<ClipId> {
  require mix.sounds.size == library.clips.size
  claim every id: ClipId {
    result.has(id)
      == (id < library.clips.size and @selects(id, library.clips[id].session, mix.sounds[id]))
  }

  var clips = Set<ClipId>()
  for id, clip in library.clips {
    is_picked = @clip is none or @clip == id
    is_in_session = @session is none or @session == clip.session
    if is_picked and is_in_session and @is_brushed(mix.sounds[id]) { clips.add(id) }
  }

  clips
}

fn Selection.is_brushed(self, sound: Sound) -> Bool {
  Measure.all.all(measure => {
    range = @brush(measure) else return true
    range.low <= sound.get(measure) <= range.high
  })
}

pub fn Selection.title(self, library: Library) -> Text {
  if @clip is some(clip) { return "Prompts with “{library.clips[clip].text}”" }

  var terms = List<Text>()
  if @session is some(session) { terms.push("the {library.sessions[session].name} session") }
  for measure in Measure.all {
    range = @brush(measure) else continue
    axis = axis_of(measure)
    terms.push("{axis.signed(range.low)} to {axis.signed(range.high)} {axis.unit}")
  }

  if terms.is_empty() { "All prompts" } else { "Prompts with clips from {terms.join(" and ")}" }
}

spec fn affected(clips: Set<ClipId>, prompts: [Prompt]) -> [Prompt] {
  prompts.filter(prompt => prompt.clips.any(clip => clips.has(clip)))
}

// Returns the position of each prompt that plays any of the clips, once, however many it plays.
pub fn prompts_with(clips: Set<ClipId>, prompts: [Prompt]) -> List<Size> {
  claim every id in 0..prompts.size {
    result.has(id) == any clip in prompts[id].clips { clips.has(clip) }
  }

  claim every id in result { id < prompts.size }
  claim every i in 1..result.size { result[i - 1] < result[i] }
  claim result.map(id => prompts[id]) == affected(clips, prompts)

  var found = List<Size>()
  for id, prompt in prompts {
    if prompt.clips.any(clip => clips.has(clip)) { found.push(id) }
  }

  found
}

// Counts the prompts that play any of the clips, and how often children hear them.
pub fn tally_with(clips: Set<ClipId>, prompts: [Prompt], mix: Mix) -> Tally {
  claim result.is_of(affected(clips, prompts), mix)

  Tally(prompts_with(clips, prompts).map(id => prompts[id]), mix)
}
