// A clip's takes with their measurements, to put into use or to delete.
import fields
import icons { Icon }
import extra/data_table
import ./axis { axis_of }
import ./prompts { ClipId }
import ./saved_takes
import ./sound { Measure, Sound }
import ./studio

data Row { number: Size, sound: Sound }
pub Row is fields.Fields

pub view TakeTable(seed: u32, clip: ClipId) {
  live takes = studio.logbook.takes_of(clip)
  live rows = [Row { number: 1, sound: studio.library.clips[clip].sound }]
    + @takes.logged.map(it => Row { number: it.number, sound: it.sound })
  live columns = [data_table.column("number", "Take", sortable: false)]
    + Measure.all.map(
      it => data_table.column(it.name, axis_of(it).unit, numeric: true, has_data: false)
    )
    + [data_table.column("actions", "In use", has_data: false)]
  live table = data_table.table(@rows, row => "{row.number}", @columns, is_paged: false)

  <div class="take-table" tabindex="-1">
    <data_table.Table table={@table} label="Takes" cards={false}>
      view cell(row, field) {
        if Measure.from_name(field) is some(measure) {
          {axis_of(measure).signed(row.sound.get(measure))}
        } else if field == "number" {
          "{row.number}"
        } else {
          <Actions seed={seed} clip={clip} number={row.number}/>
        }
      }
    </data_table.Table>
  </div>
}

view Actions(seed: u32, clip: ClipId, number: Size) {
  takes = studio.logbook.takes_of(clip)

  <div class="actions">
    if number == takes.in_use {
      <span class="badge primary">"In use"</span>
    } else if takes.allows(:use(number)) {
      <button
        class="small"
        aria-label="Use take {number}"
        on.click={_ = saved_takes.change_takes(seed, clip, :use(number))}
      >
        "Use"
      </button>
    }
    if takes.allows(:delete(number)) {
      <button
        class="small ghost icon"
        aria-label="Delete take {number}"
        on.click={_ = saved_takes.change_takes(seed, clip, :delete(number))}
      >
        <Icon name={icons.trash_2}/>
      </button>
    }
  </div>
}
