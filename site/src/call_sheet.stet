// A list as a spreadsheet, to take into the studio.
import csv
import ./checks { Check }
import ./library { Library }
import ./logbook { Logbook }
import ./plan { Plan }
import ./prompts { Join, Mix, heard_joins }
import ./tally { count_joins }
import ./wording { change, left_out }

table Column    | heading: Str {
  rank          | "Rank"
  clip          | "Clip"
  session       | "Session"
  loudness      | "Loudness"
  pitch         | "Pitch"
  speed         | "Speed"
  fixed         | "Joins fixed"
  opened        | "Joins opened"
  check         | "Check it in"
  retakes_first | "Retakes made first"
  take_number   | "Take"
}

const level_columns: List<Column> = Column.all
const retake_columns = level_columns.filter(column => column != :retakes_first)

// A row is blank in any column that it has no cell for.
type Row = Map<Column, Text>

// The first `count` retakes. The leftovers are what the whole list leaves, so a shorter sheet has
// none.
pub fn retake_sheet(retakes: Plan, count: Size, library: Library, logbook: Logbook) -> Text {
  var rows = List<Row>()
  for turn, step in retakes.steps[..count] {
    rows.push(step_row(turn, retakes, logbook.takes_of(step.clip).in_use, library))
  }

  if count < retakes.steps.size {
    rows.push(left_out_row(retakes, count, library))
  } else {
    for join in retakes.leftovers() {
      rows.push(leftover_row(join, retakes.stages[count], library))
    }
  }

  as_csv(retake_columns, rows)
}

// The adjustments to make after the first `count` retakes. They're wrong for any other number, so
// each row says how many that is.
pub fn level_sheet(retakes: Plan, count: Size, library: Library, logbook: Logbook) -> Text {
  levels = Plan(:level, heard_joins(library.prompts), retakes.stages[count])
  var rows = List<Row>()
  for turn, step in levels.steps {
    // If the clip is retaken first, the directions are for that take, which isn't logged yet.
    takes = logbook.takes_of(step.clip)
    is_retaken = retakes.steps[..count].any(retake => retake.clip == step.clip)
    number = if is_retaken { takes.next_number() } else { takes.in_use }
    var row = step_row(turn, levels, number, library)
    row[:retakes_first] = "{count}"
    rows.push(row)
  }

  as_csv(level_columns, rows)
}

fn as_csv(columns: [Column], rows: [Row]) -> Text {
  var sheet = csv.Writer.for_people(',')
  sheet.write_row(columns.map(column => Text(column.heading)))
  for row in rows {
    sheet.write_row(columns.map(column => row.get(column) else ""))
  }

  sheet.take_text()
}

// `take_number` is the take that the directions start from.
fn step_row(turn: Size, plan: Plan, take_number: Size, library: Library) -> Row {
  step = plan.steps[turn]
  now = plan.stages[turn].sounds[step.clip]
  check = Check(plan.remedy, step.clip, step.fixes, library.prompts, plan.stages[turn + 1])

  row_of([
    (:rank, "{turn + 1}"),
    (:clip, library.clips[step.clip].text),
    (:session, library.session_of(step.clip).name),
    (:loudness, change(:loudness, now, step.aim)),
    (:pitch, change(:pitch, now, step.aim)),
    (:speed, change(:speed, now, step.aim)),
    (:fixed, "{step.fixes.size}"),
    (:opened, "{step.opens.size}"),
    (:check, check_it_in(check, library)),
    (:take_number, "{take_number}"),
  ])
}

// Its measures are left blank, since in the other rows those are directions.
fn leftover_row(join: Join, mix: Mix, library: Library) -> Row {
  row_of([
    (:rank, "Left over"),
    (:clip, "{library.clips[join.first].text} / {library.clips[join.second].text}"),
    (:session, "{library.session_of(join.first).name} / {library.session_of(join.second).name}"),
    (:check, check_it_in(Check(:retake, join.first, [join], library.prompts, mix), library)),
  ])
}

fn left_out_row(retakes: Plan, count: Size, library: Library) -> Row {
  jarring = count_joins(:jarring, heard_joins(library.prompts), retakes.stages[count])
  row_of([(:rank, "Left out"), (:clip, left_out(retakes.steps.size - count, jarring))])
}

fn row_of(cells: [(Column, Text)]) -> Row { Map.of(cells, cell => cell) }

fn check_it_in(check: Check, library: Library) -> Text {
  library.sentence(check.prompt.clips) + if check.is_clean { "" } else { " (still clashes)" }
}
