// A list as a spreadsheet, to take into the studio.
import csv
import ./library { Library }
import ./plan { Plan }
import ./prompts { Prompt }
import ./steps { Step }
import ./wording { change }

const headings: List<Text> = [
  "Rank", "Clip", "Session", "Loudness", "Pitch", "Speed", "Joins fixed", "Joins opened",
  "Check it in",
]

pub fn call_sheet(plan: Plan, library: Library) -> Text {
  var sheet = csv.Writer.for_people(',')
  sheet.write_row(headings)
  for turn in 0..plan.steps.size { sheet.write_row(row_for(turn, plan, library)) }
  sheet.take_text()
}

fn row_for(turn: Size, plan: Plan, library: Library) -> List<Text> {
  step = plan.steps[turn]
  now = plan.stages[turn].sounds[step.clip]

  [
    "{turn + 1}",
    library.clips[step.clip].text,
    library.session_of(step.clip).name,
    change(:loudness, now, step.aim),
    change(:pitch, now, step.aim),
    change(:speed, now, step.aim),
    "{step.fixes.size}",
    "{step.opens.size}",
    library.sentence(prompt_to_check(step, library.prompts).clips),
  ]
}

// The most heard prompt that the step helps. A level adjustment may fix nothing until a later one
// is made too, and then any prompt with its clip will do.
fn prompt_to_check(step: Step, prompts: [Prompt]) -> Prompt {
  prompts
      .filter(prompt => prompt.clips.has(step.clip))
      .max_by(prompt => (prompt.joins().any(join => step.fixes.has(join)), prompt.plays))
    else panic("a step's clip is in some prompt")
}
