// The voice director's two lists: retakes for the actor, and level adjustments for the engineer.
// They share their tabs with Recorded.
import widgets/tabs
import ./clip_row { About, ClipRow, Credit, TakesButton }
import ./downloads { LevelDownloads, RetakeDownload }
import ./leftovers { Leftovers }
import ./picker
import ./plan { Plan }
import ./preview
import ./preview_controls { LevelPreview, RetakePreview }
import ./recorded { Recorded }
import ./steps { Remedy, Step }
import ./studio
import ./wording

type Tab = list(Remedy) | recorded

pub view Lists() {
  var shown = Tab.list(:retake)

  <section class="panel lists" aria-label="What to fix">
    <tabs.Tabs
      id="lists"
      aria-label="Lists"
      items={[Tab.list(:retake), Tab.list(:level), Tab.recorded]}
      selected={@shown}
      on.select={@shown = value}
    >
      view label(tab) {
        match tab {
          :list(remedy) => "{wording.list_title(remedy)} ({preview.plan_for(remedy).steps.size})"
          :recorded => "Recorded"
        }
      }
    </tabs.Tabs>
    <tabs.Panel id="lists" class="list-panel">
      match @shown {
        :list(remedy) => <StepList remedy={remedy}/>
        :recorded => <Recorded/>
      }
    </tabs.Panel>
  </section>
}

view StepList(remedy: Remedy) {
  live plan = preview.plan_for(remedy)

  match remedy {
    :retake => <RetakePreview/>
    :level => <LevelPreview/>
  }
  <div class="advice">
    <p>{advice(@plan)}</p>
    match remedy {
      :retake => if not is_clear(@plan) { <RetakeDownload/> }
      :level => <LevelDownloads/>
    }
  </div>
  <div class="scroller" key={remedy}>
    <ol class="steps">
      for turn, step in @plan.steps key step.clip {
        <StepRow
          rank={turn + 1}
          step={step}
          direction={wording.direction(@plan, turn)}
          effect={effect(@plan, turn)}
          remedy={remedy}
        />
      }
    </ol>
    <Leftovers plan={@plan}/>
  </div>
}

fn is_clear(plan: Plan) -> Bool { plan.steps.is_empty() and plan.leftovers().is_empty() }

fn advice(plan: Plan) -> Str {
  match plan.remedy {
    :retake if is_clear(plan) => "No join jumps in pitch or speed. The actor can stay home."
    :retake => "Chosen one at a time, by how many of the remaining jarring joins each one fixes."
    :level if is_clear(plan) => "No join jumps in loudness alone, so there’s nothing to adjust."
    :level => "These fix joins that jump in loudness alone. They need a fader, and never the actor."
  }
}

fn effect(plan: Plan, turn: Size) -> Text {
  match plan.remedy {
    :retake =>
      wording.relief(studio.still_jarring[turn].prompts - studio.still_jarring[turn + 1].prompts)
    :level if plan.steps[turn].fixes.is_empty() => "it needs a later adjustment too"
    :level =>
      "the fix is heard {plan.steps[turn].times_heard(studio.heard).with_commas()} times a week"
  }
}

view StepRow(rank: Int, step: Step, direction: Str, effect: Str, remedy: Remedy) {
  words = studio.library.clips[step.clip].text

  <ClipRow
    class="is-{remedy.cures.name}"
    class.is-smooth={rank <= preview.steps_done(remedy)}
    aria-pressed={picker.selection.clip == step.clip}
    data-tip={
      if step.opens.is_empty() { none } else { "It stops matching a clip that drifted with it." }
    }
    on.click={picker.toggle_clip(step.clip)}
  >
    <span class="rank">"{rank}"</span>
    <About clip={step.clip}>
      <span class="direction">{direction}</span>
      <span class="effect">"{studio.library.session_of(step.clip).name} session · {effect}"</span>
    </About>
    <Credit fixed={step.fixes.size} opens={step.opens.size}/>
    view beside() {
      if remedy == :retake {
        <TakesButton clip={step.clip} aria-label="Log a take of “{words}”">"Log"</TakesButton>
      }
    }
  </ClipRow>
}
