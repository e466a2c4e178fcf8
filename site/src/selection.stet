// Which clips someone has picked out, and which prompts those affect.
import ./library { Library }
import ./prompts { ClipId, Prompt }

pub data Selection { session: Size? = none }

pub fn Selection.clips(self, library: Library) -> Set<ClipId> {
  var clips = Set<ClipId>()
  for id, clip in library.clips {
    if @session is none or @session == clip.session { clips.add(id) }
  }

  clips
}

pub fn Selection.title(self, library: Library) -> Text {
  session = @session else return "All prompts"
  "Prompts with a clip from the {library.sessions[session].name} session"
}

// Returns the position of each prompt that plays any of the clips, once, however many it plays.
pub fn prompts_with(clips: Set<ClipId>, prompts: [Prompt]) -> List<Size> {
  claim every id in 0..prompts.size {
    result.has(id) == any clip in prompts[id].clips { clips.has(clip) }
  }

  claim every i in 1..result.size { result[i - 1] < result[i] }

  var found = List<Size>()
  for id, prompt in prompts {
    if prompt.clips.any(clip => clips.has(clip)) { found.push(id) }
  }

  found
}
