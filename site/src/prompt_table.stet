// The prompts, worst and most heard first.
import fields
import extra/data_table { FilterOption, Query }
import ./close_up { CloseUp }
import ./picker
import ./preview
import ./sentence { Sentence }
import ./sound { Verdict }
import ./studio
import ./wording { verdict_label }

data Row { id: Size, sentence: Text, game: Text, verdict: Verdict, plays: Int }
pub Row is fields.Fields

pub view PromptTable(prompts: [Size]) {
  var query = Query { page_size: 10 }
  var opened: Size? = none

  live rows = prompts.map(row_for)
  live most_plays = @rows.map(row => row.plays).max() else 1
  live verdicts = Verdict.all.map(it => FilterOption { value: it.name, label: verdict_label(it) })
  live columns = [
    data_table.column("sentence", "Prompt", cell_class: "wrap"),
    data_table.column("game", "Game", filter: true, cell_class: "wide-only"),
    data_table.column("verdict", "Sounds", options: @verdicts, cell_class: "wide-only"),
    data_table.column("plays", "Plays a week", searchable: false),
  ]
  live table = data_table.table(
    @rows,
    row => "{row.id}",
    @columns,
    @query,
    default_sort: "verdict,-plays",
    on.query: @query = value,
  )

  task return_to_first_page {
    restart on picker.selection

    @query.page = 1
  }

  <div class="row">
    <data_table.Search table={@table} label="Search prompts"/>
    <data_table.Filter table={@table} field="game"/>
    <data_table.Filter table={@table} field="verdict"/>
    <small class="muted end">"Click a prompt to see its joins close up."</small>
  </div>
  <data_table.Table table={@table} label="Prompts" empty="There are no prompts to show.">
    view cell(row, field) {
      match field {
        "sentence" => <button
          class="open plain"
          aria-label={row.sentence}
          on.click={@opened = row.id}
        >
          <Sentence clips={studio.library.prompts[row.id].clips}/>
        </button>
        "verdict" => <span class="verdict is-{row.verdict.name}">{verdict_label(row.verdict)}</span>
        "plays" => <Plays plays={row.plays} most={@most_plays}/>
        else => "{row.game}"
      }
    }
  </data_table.Table>
  <data_table.Footer table={@table}/>
  if @opened is some(id) {
    <CloseUp prompt={studio.library.prompts[id]} on.close={@opened = none}/>
  }
}

fn row_for(id: Size) -> Row {
  prompt = studio.library.prompts[id]
  sentence = studio.library.sentence(prompt.clips)
  Row {
    id,
    sentence,
    game: prompt.game,
    verdict: preview.mix.judge_prompt(prompt),
    plays: prompt.plays,
  }
}

view Plays(plays: Int, most: Int) {
  <span class="plays">
    {plays.with_commas()}
    <span class="track"><span style.width="{plays * 100 / most}%"></span></span>
  </span>
}
