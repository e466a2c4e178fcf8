// The voice director's two lists: retakes for the actor, and level adjustments for the engineer.
// A third tab has what's been recorded so far.
import browser
import icons { Icon }
import widgets/tabs
import ./call_sheet { level_sheet, retake_sheet }
import ./picker
import ./plan { Plan }
import ./preview
import ./preview_controls { LevelPreview, RetakePreview }
import ./prompts { ClipId, Join }
import ./sentence { Sentence }
import ./steps { Remedy, Step }
import ./studio
import ./takes_dialog
import ./tally { Progress }
import ./wording

type Tab = list(Remedy) | recorded

pub view Lists() {
  var shown = Tab.list(:retake)

  <section class="panel lists" aria-label="What to fix">
    <tabs.Tabs
      id="lists"
      aria-label="Lists"
      items={[Tab.list(:retake), Tab.list(:level), Tab.recorded]}
      selected={@shown}
      on.select={@shown = value}
    >
      view label(tab) {
        match tab {
          :list(remedy) => "{wording.list_title(remedy)} ({preview.plan_for(remedy).steps.size})"
          :recorded => "Recorded"
        }
      }
    </tabs.Tabs>
    <tabs.Panel id="lists" class="list-panel">
      match @shown {
        :list(remedy) => <StepList remedy={remedy}/>
        :recorded => <Recorded/>
      }
    </tabs.Panel>
  </section>
}

view StepList(remedy: Remedy) {
  live plan = preview.plan_for(remedy)

  match remedy {
    :retake => <RetakePreview/>
    :level => <LevelPreview/>
  }
  <div class="advice">
    <p>{advice(@plan)}</p>
    match remedy {
      :retake => <RetakeDownload/>
      :level => <LevelDownloads/>
    }
  </div>
  <div class="scroller" key={remedy}>
    <ol class="steps">
      for turn, step in @plan.steps key step.clip {
        <StepRow
          rank={turn + 1}
          step={step}
          direction={wording.direction(@plan, turn)}
          effect={effect(@plan, turn)}
          remedy={remedy}
        />
      }
    </ol>
    <Leftovers plan={@plan}/>
  </div>
}

view Recorded() {
  live progress = Progress(studio.retakes.joins, studio.originals, studio.today)

  <p class="progress">{wording.progress(@progress)}</p>
  if studio.recorded.is_empty() {
    <p class="how-to-begin">
      "Nothing is recorded yet. To begin, press Log beside a retake, or pick any clip and press Takes and sign-off."
    </p>
  }
  <div class="scroller">
    <ul class="steps">
      for clip in studio.recorded { <RecordedRow clip={clip}/> }
    </ul>
  </div>
}

view RecordedRow(clip: ClipId) {
  words = studio.library.clips[clip].text
  takes = studio.logbook.takes_of(clip)

  <li>
    <button
      class="step recorded plain"
      aria-current={picker.selection.clip == clip}
      on.click={picker.pick_clip(clip)}
    >
      <span class="about">
        <span class="words">{words}</span>
        <span>"Take {takes.in_use}: {wording.measurements(studio.today.sounds[clip])}"</span>
      </span>
      <span class="standing">
        if takes.is_signed_off { <span class="badge">"Signed off"</span> }
        if takes.in_use != 1 { <Credit fixed={studio.joins_fixed[clip]}/> }
      </span>
    </button>
    <button
      class="ghost small log"
      aria-label="Takes of “{words}”"
      on.click={takes_dialog.open(clip)}
    >
      <Icon name={icons.mic}/>"Takes"
    </button>
  </li>
}

view RetakeDownload() {
  if is_clear(studio.retakes) { return }

  count = preview.retakes_to_record

  <Download remedy={:retake} retakes={count} label={count.with_noun("retake", "retakes")}/>
}

// The first is always the one that goes with the retake sheet, even if it has nothing to adjust.
view LevelDownloads() {
  count = preview.retakes_to_record

  <div class="row">
    <Download remedy={:level} retakes={count} label={for_retakes(count)}/>
    if preview.retakes_done == 0 and count > 0 {
      <Download remedy={:level} retakes={0} label={for_retakes(0)}/>
    }
  </div>
}

fn for_retakes(count: Size) -> Text {
  if count == 0 { return "for no retakes" }
  is_all = count > 1 and count == studio.retakes.steps.size
  "for after {if is_all { "all " } else { "" }}{count.with_noun("retake", "retakes")}"
}

view Download(remedy: Remedy, retakes: Size, label: Str) {
  <button class="small" on.click={download(remedy, retakes)}>
    <Icon name={icons.download}/>"Download {label}"
  </button>
}

fn download(remedy: Remedy, retakes: Size) {
  sheet = match remedy {
    :retake => retake_sheet(studio.retakes, retakes, studio.library, studio.logbook)
    :level => level_sheet(studio.retakes, retakes, studio.library, studio.logbook)
  }

  Files.download(File([sheet], "{remedy.name}-list.csv"))
}

fn is_clear(plan: Plan) -> Bool { plan.steps.is_empty() and plan.leftovers().is_empty() }

fn advice(plan: Plan) -> Str {
  match plan.remedy {
    :retake if is_clear(plan) => "No join jumps in pitch or speed. The actor can stay home."
    :retake => "Chosen one at a time, by how many of the remaining jarring joins each one fixes."
    :level if is_clear(plan) => "No join jumps in loudness alone, so there’s nothing to adjust."
    :level => "These fix joins that jump in loudness alone. They need a fader, and never the actor."
  }
}

fn effect(plan: Plan, turn: Size) -> Text {
  match plan.remedy {
    :retake =>
      wording.relief(studio.still_jarring[turn].prompts - studio.still_jarring[turn + 1].prompts)
    :level if plan.steps[turn].fixes.is_empty() => "it needs a later adjustment too"
    :level =>
      "the fix is heard {plan.steps[turn].times_heard(studio.heard).with_commas()} times a week"
  }
}

view StepRow(rank: Int, step: Step, direction: Str, effect: Str, remedy: Remedy) {
  clip = studio.library.clips[step.clip]

  <li>
    <button
      class="step plain is-{remedy.cures.name}"
      class.is-smooth={rank <= preview.steps_done(remedy)}
      aria-pressed={picker.selection.clip == step.clip}
      data-tip={
        if step.opens.is_empty() { none } else { "It stops matching a clip that drifted with it." }
      }
      on.click={picker.toggle_clip(step.clip)}
    >
      <span class="rank">"{rank}"</span>
      <span class="about">
        <span class="words">{clip.text}</span>
        <span class="direction">{direction}</span>
        <span class="effect">"{studio.library.session_of(step.clip).name} session · {effect}"</span>
      </span>
      <Credit fixed={step.fixes.size} opens={step.opens.size}/>
    </button>
    if remedy == :retake {
      <button
        class="ghost small log"
        aria-label="Log a take of “{clip.text}”"
        on.click={takes_dialog.open(step.clip)}
      >
        <Icon name={icons.mic}/>"Log"
      </button>
    }
  </li>
}

view Credit(fixed: Int, opens: Int = 0) {
  <span class="credit">
    <b>"{fixed}"</b>
    if fixed == 1 { " join fixed" } else { " joins fixed" }
    if opens > 0 { <span class="opens">" opens {opens}"</span> }
  </span>
}

view Leftovers(plan: Plan) {
  joins = plan.leftovers()

  if joins.is_empty() { return }

  <div class="leftovers">
    <h3>"{joins.size.with_noun("join", "joins")} left over"</h3>
    <p>"The list found no safe fix for these, so judge them by ear."</p>
    if not plan.eligibility.signed_off.is_empty() { <WithoutSignOffs/> }
    <ul>
      for i, join in joins key i {
        <li>
          <Sentence clips={[join.first, join.second]}/>
          // Such a join doesn't have this clash yet, so it would seem to be here by mistake.
          if plan.steps.find_where(step => step.opens.has(join)) is some(turn) {
            <small class="muted">" opened by step {turn + 1}"</small>
          }
          if signed_off_in(join) is some(note) { <small class="muted">" {note}"</small> }
        </li>
      }
    </ul>
  </div>
}

view WithoutSignOffs() {
  live count =
    studio.logbook.without_sign_offs().retakes(studio.heard, studio.originals).leftovers().size

  <p>"With no sign-offs, there would be {if @count == 0 { "none" } else { "{@count}" }}."</p>
}

fn signed_off_in(join: Join) -> Text? {
  named = [join.first, join.second]
    .filter(clip => studio.logbook.takes_of(clip).is_signed_off)
    .map(clip => "“{studio.library.clips[clip].text}”")
  if named.is_empty() { return none }
  "({named.join(" and ")} {if named.size == 1 { "is" } else { "are" }} signed off)"
}
