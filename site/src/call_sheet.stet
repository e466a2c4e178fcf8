// A list as a spreadsheet, to take into the studio.
import csv
import ./library { Library }
import ./plan { Plan }
import ./prompts { ClipId, Join, Prompt }
import ./wording { change }

const headings: List<Text> = [
  "Rank", "Clip", "Session", "Loudness", "Pitch", "Speed", "Joins fixed", "Joins opened",
  "Check it in",
]

// Level adjustments are only right after the retakes that they were worked out for, so their sheet
// says how many that is.
pub fn call_sheet(plan: Plan, library: Library, retakes_done: Size) -> Text {
  var rows: List<List<Text>> = [headings]
  for turn in 0..plan.steps.size { rows.push(row_for(turn, plan, library)) }
  for join in plan.leftovers() { rows.push(leftover_row(join, library)) }
  if plan.remedy == :level {
    rows[0].push("Retakes made first")
    for at in 1..rows.size { rows[at].push("{retakes_done}") }
  }

  var sheet = csv.Writer.for_people(',')
  for row in rows { sheet.write_row(row) }
  sheet.take_text()
}

fn row_for(turn: Size, plan: Plan, library: Library) -> List<Text> {
  step = plan.steps[turn]
  now = plan.stages[turn].sounds[step.clip]

  [
    "{turn + 1}",
    library.clips[step.clip].text,
    library.session_of(step.clip).name,
    change(:loudness, now, step.aim),
    change(:pitch, now, step.aim),
    change(:speed, now, step.aim),
    "{step.fixes.size}",
    "{step.opens.size}",
    library.sentence(prompt_to_check(step.clip, step.fixes, library.prompts).clips),
  ]
}

// Its measures are left blank, since in the other rows those are directions.
fn leftover_row(join: Join, library: Library) -> List<Text> {
  [
    "Left over",
    "{library.clips[join.first].text} / {library.clips[join.second].text}",
    "{library.session_of(join.first).name} / {library.session_of(join.second).name}",
    "",
    "",
    "",
    "",
    "",
    library.sentence(prompt_to_check(join.first, [join], library.prompts).clips),
  ]
}

// The clip's most heard prompt that has one of these joins. A level adjustment may fix none until a
// later one is made too, and then any of its prompts will do.
fn prompt_to_check(clip: ClipId, joins: [Join], prompts: [Prompt]) -> Prompt {
  own = prompts.filter(prompt => prompt.clips.has(clip))
  own.max_by(prompt => (prompt.joins().any(join => joins.has(join)), prompt.plays))
    else panic("a clip that clashes is in some prompt")
}
