// The prompts that the selected clips are in, and how often children hear them.
import icons { Icon }
import ./picker
import ./preview
import ./prompt_table { PromptTable }
import ./selection { prompts_with, tally_with }
import ./sound { Verdict }
import ./studio
import ./tally { Tally }
import ./wording { percent, verdict_label }

pub view Affected() {
  live prompts = prompts_with(picker.clips, studio.library.prompts)
  live tally = tally_with(picker.clips, studio.library.prompts, preview.mix)

  <section class="panel" aria-labelledby="affected-title" tabindex="-1">
    <header>
      <hgroup>
        <h2 id="affected-title">{picker.selection.title(studio.library)}</h2>
        <p class="reach" role="status">{reach(picker.clips.size, @tally)}</p>
      </hgroup>
      if picker.is_narrowed {
        <button class="small" on.click={picker.clear()}>
          <Icon name={icons.x}/>"Clear selection"
        </button>
      }
    </header>
    if not @prompts.is_empty() { <Shares tally={@tally}/> }
    <PromptTable prompts={@prompts}/>
  </section>
}

fn reach(clips: Int, tally: Tally) -> Text {
  if clips == 0 {
    return "No clips are in this selection. Widen it, or clear it."
  }

  total = tally.total()
  share = percent(total.plays, studio.library.prompts.sum(prompt => Int(prompt.plays)))
  "{clips.with_noun("clip", "clips")} in {total.prompts.with_noun("prompt", "prompts")}, "
    + "heard {total.plays.with_commas()} times a week ({share} of all plays)."
}

view Shares(tally: Tally) {
  <div class="shares" aria-hidden="true">
    for verdict in Verdict.all {
      plays = tally.get(verdict).plays
      if plays > 0 {
        <span class="is-{verdict.name}" style.flex-grow={plays}></span>
      }
    }
  </div>
  <ul class="legend share-legend">
    for verdict in Verdict.all {
      count = tally.get(verdict)
      <li class="is-{verdict.name}">
        <b>{verdict_label(verdict)}</b>
        " {count.prompts.with_noun("prompt", "prompts")}, {count.plays.with_commas()} plays"
      </li>
    }
  </ul>
}
