// A list as a spreadsheet, to take into the studio.
import csv
import ./checks { Check }
import ./library { Library }
import ./logbook { Logbook }
import ./plan { Plan }
import ./prompts { Join, Mix, heard_joins }
import ./tally { count_joins }
import ./wording { change, left_out }

const headings: List<Text> = [
  "Rank", "Clip", "Session", "Loudness", "Pitch", "Speed", "Joins fixed", "Joins opened",
  "Check it in",
]

// The first `count` retakes. The leftovers are what the whole list leaves, so a shorter sheet has
// none.
pub fn retake_sheet(retakes: Plan, count: Size, library: Library, logbook: Logbook) -> Text {
  var rows: List<List<Text>> = [headings + ["Take"]]
  for turn, step in retakes.steps[..count] {
    rows.push(row_for(turn, retakes, library) + ["{logbook.takes_of(step.clip).in_use}"])
  }

  if count < retakes.steps.size {
    rows.push(left_out_row(retakes, count, library))
  } else {
    for join in retakes.leftovers() {
      rows.push(leftover_row(join, retakes.stages[count], library))
    }
  }

  as_csv(rows)
}

// The adjustments to make after the first `count` retakes. They're wrong for any other number, so
// each row says how many that is.
pub fn level_sheet(retakes: Plan, count: Size, library: Library, logbook: Logbook) -> Text {
  levels = Plan(:level, heard_joins(library.prompts), retakes.stages[count])
  var rows: List<List<Text>> = [headings + ["Retakes made first", "Take"]]
  for turn, step in levels.steps {
    // If the clip is retaken first, the directions are for that take, which isn't logged yet.
    takes = logbook.takes_of(step.clip)
    is_retaken = retakes.steps[..count].any(retake => retake.clip == step.clip)
    number = if is_retaken { takes.next_number() } else { takes.in_use }
    rows.push(row_for(turn, levels, library) + ["{count}", "{number}"])
  }

  as_csv(rows)
}

fn as_csv(rows: [List<Text>]) -> Text {
  var sheet = csv.Writer.for_people(',')
  for row in rows { sheet.write_row(row) }
  sheet.take_text()
}

fn row_for(turn: Size, plan: Plan, library: Library) -> List<Text> {
  step = plan.steps[turn]
  now = plan.stages[turn].sounds[step.clip]
  check = Check(plan.remedy, step.clip, step.fixes, library.prompts, plan.stages[turn + 1])

  [
    "{turn + 1}",
    library.clips[step.clip].text,
    library.session_of(step.clip).name,
    change(:loudness, now, step.aim),
    change(:pitch, now, step.aim),
    change(:speed, now, step.aim),
    "{step.fixes.size}",
    "{step.opens.size}",
    check_it_in(check, library),
  ]
}

// Its measures are left blank, since in the other rows those are directions.
fn leftover_row(join: Join, mix: Mix, library: Library) -> List<Text> {
  [
    "Left over",
    "{library.clips[join.first].text} / {library.clips[join.second].text}",
    "{library.session_of(join.first).name} / {library.session_of(join.second).name}",
    "",
    "",
    "",
    "",
    "",
    check_it_in(Check(:retake, join.first, [join], library.prompts, mix), library),
    "",
  ]
}

fn left_out_row(retakes: Plan, count: Size, library: Library) -> List<Text> {
  jarring = count_joins(:jarring, heard_joins(library.prompts), retakes.stages[count])
  ["Left out", left_out(retakes.steps.size - count, jarring), "", "", "", "", "", "", "", ""]
}

fn check_it_in(check: Check, library: Library) -> Text {
  library.sentence(check.prompt.clips) + if check.is_clean { "" } else { " (still clashes)" }
}
