// A prompt's words, with a mark at each join that shows how it sounds.
import icons { Icon }
import ./picker
import ./preview
import ./prompts { ClipId, Join }
import ./studio
import ./wording { jumps }

pub view Sentence(clips: [ClipId]) {
  <span class="sentence">
    for i, clip in clips key i {
      if i > 0 {
        " " <Seam join={Join { first: clips[i - 1], second: clip }}/>
      }
      <span class="clip" class.selected={picker.is_narrowed and picker.clips.has(clip)}>
        {studio.library.clips[clip].text}
      </span>
    }
  </span>
}

view Seam(join: Join) {
  verdict = preview.mix.judge(join)
  description = jumps(join, preview.mix)

  <span class="seam is-{verdict.name}" role="img" aria-label={description} data-tip={description}>
    match verdict {
      :jarring => <Icon name={icons.zap}/>
      :uneven => <Icon name={icons.volume_2}/>
      :smooth => {}
    }
  </span>
}
