// The buttons that download the sheets.
import browser
import icons { Icon }
import ./call_sheet { level_sheet, retake_sheet }
import ./preview
import ./steps { Remedy }
import ./studio

pub view RetakeDownload() {
  count = preview.retakes_to_record

  <Download remedy={:retake} retakes={count} label={count.with_noun("retake", "retakes")}/>
}

// The first is always the one that goes with the retake sheet, even if it has nothing to adjust.
pub view LevelDownloads() {
  count = preview.retakes_to_record

  <div class="row">
    <Download remedy={:level} retakes={count} label={for_retakes(count)}/>
    if preview.retakes_done == 0 and count > 0 {
      <Download remedy={:level} retakes={0} label={for_retakes(0)}/>
    }
  </div>
}

fn for_retakes(count: Size) -> Text {
  if count == 0 { return "for no retakes" }
  is_all = count > 1 and count == studio.retakes.steps.size
  "for after {if is_all { "all " } else { "" }}{count.with_noun("retake", "retakes")}"
}

view Download(remedy: Remedy, retakes: Size, label: Str) {
  <button class="small" on.click={download_sheet(remedy, retakes)}>
    <Icon name={icons.download}/>"Download {label}"
  </button>
}

fn download_sheet(remedy: Remedy, retakes: Size) {
  sheet = match remedy {
    :retake => retake_sheet(studio.retakes, retakes, studio.library, studio.logbook)
    :level => level_sheet(studio.retakes, retakes, studio.library, studio.logbook)
  }

  Files.download(File([sheet], "{remedy.name}-list.csv"))
}
