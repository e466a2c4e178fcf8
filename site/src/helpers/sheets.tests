// Reads the sheets as they leave the page.
import csv
import test_tabs { BrowserTab, css }

// The labels of the download buttons that are showing.
pub fn offers(tab: BrowserTab) -> List<Text> { tab.texts(css("button", showing: "Download")) }

// Gives the headings, and then each row.
pub fn download_rows(tab: BrowserTab, button: Str) -> List<List<Text>> {
  tab.click(button)
  file = tab.downloads().last() else panic("nothing was downloaded")
  csv.rows(file.text(), ',')
}

// The same, with "|" between the cells.
pub fn download_lines(tab: BrowserTab, button: Str) -> List<Text> {
  download_rows(tab, button).map(row => row.join("|"))
}

// Takes one of the offers, and gives each row's cells by their headings.
pub fn download(tab: BrowserTab, offer: Size = 0) -> List<Map<Text, Text>> {
  rows = download_rows(tab, offers(tab)[offer])
  rows[1..].map(row => {
    var cells = Map<Text, Text>()
    for column, heading in rows[0] { cells[heading] = row[column] }
    cells
  })
}

pub fn cells_under(heading: Str, sheet: [Map<Text, Text>]) -> List<Text> {
  sheet.map(row => row[heading])
}
